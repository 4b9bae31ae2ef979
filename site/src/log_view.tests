import test_tabs { BrowserTab, css }

import ./page_helpers { open_with, questions, sentences }

with test_tabs

fn undo_from_notice(tab: BrowserTab) { tab.click(css("button:not(.icon)", text: "Undo")) }

fn open_file_with(tab: BrowserTab, name: Str, text: Str) {
  tab.add_file(name, "text/plain", text.bytes)
  tab.type(css("input[type=file]"), name)
}

test "Clear and Open each offer an Undo" {
  log = "feat: add tags\nBREAKING CHANGE: drop Node 18\nRevert \"feat: add tags\""
  tab = open_with(log)
  tab.click("Clear")
  expect tab.value("Change messages") == ""
  undo_from_notice(tab)
  expect tab.value("Change messages") == log
  expect sentences(tab).is_empty() and questions(tab).size == 1

  open_file_with(tab, "log.txt", "fix: crash")
  expect sentences(tab) == ["Crash"]
  undo_from_notice(tab)
  expect tab.value("Change messages") == log
  expect sentences(tab).is_empty() and questions(tab).size == 1
}
