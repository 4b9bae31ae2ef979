import test_tabs { BrowserTab, css, open_tab, wait }

import ./page_helpers { open_with, questions, rewrite, sentences }

with test_tabs

fn undo_from_notice(tab: BrowserTab) { tab.click(css("button:not(.icon)", text: "Undo")) }

fn open_file_with(tab: BrowserTab, name: Str, text: Str) {
  tab.add_file(name, "text/plain", text.bytes)
  tab.type(css("input[type=file]"), name)
}

test "Clear and Open each offer an Undo" {
  log = "feat: add tags\nBREAKING CHANGE: drop Node 18\nRevert \"feat: add tags\""
  tab = open_with(log)
  tab.click("Clear")
  expect tab.value("Change messages") == ""
  undo_from_notice(tab)
  expect tab.value("Change messages") == log
  expect sentences(tab).is_empty() and questions(tab).size == 1

  open_file_with(tab, "log.txt", "fix: crash")
  expect sentences(tab) == ["Crash"]
  undo_from_notice(tab)
  expect tab.value("Change messages") == log
  expect sentences(tab).is_empty() and questions(tab).size == 1
}

test "a dropped file can be undone from its notice, or from the top once that has gone" {
  tab = open_with("feat: tags\n\n  Added by hand  ")
  tab.add_file("log.txt", "text/plain", "fix: crash".bytes)
  tab.drop_files("Change messages", ["log.txt"])
  expect sentences(tab) == ["Crash"]
  if each(true, false) {
    undo_from_notice(tab)
  } else {
    wait(1m)
    tab.click("Undo")
  }

  expect tab.value("Change messages") == "feat: tags\n\n  Added by hand  "
}

test "what's typed after a step isn't lost to Undo, even if it's typed in another tab" {
  tab = open_with("feat: tags")
  tab.click("Clear")
  tab.type("Change messages", "feat: sync")
  rewrite(tab, "Sync", "It syncs")
  open_tab("/").type("Change messages", "fix: crash\nfeat: sync")
  tab.click(css("[aria-label=Undo]"))
  expect sentences(tab) == ["Sync", "Crash"]
  tab.click(css("[aria-label=Undo]"))
  expect sentences(tab) == ["Tags"]
  tab.click("Redo")
  expect sentences(tab) == ["Sync", "Crash"]
}

type Act = clear | open | reword
type Acts = List<Act> where it.size <= 4

// The saved log shows line ends, which the field doesn't.
fn work(tab: BrowserTab) -> (Text?, List<Text>) { (tab.stored(:local, "log"), sentences(tab)) }

test "Undo goes back exactly through all that she replaced or reworded, and Redo forward" (
  acts: Acts,
) {
  set_time_limit(120s)
  tab = open_with("feat: tags\n\n  Added by hand  \n")
  var states: List<(Text?, List<Text>)> = [work(tab)]
  expect states[0].0 is some(saved) and saved.contains("Added by hand")
  for at, act in acts {
    match act {
      :open => open_file_with(tab, "{at}.txt", "fix: part {at} \r\n\r\n")
      _ if sentences(tab).is_empty() => continue
      :clear => tab.click("Clear")
      :reword => rewrite(tab, sentences(tab)[0], "Wording {at}")
    }

    states.push(work(tab))
  }

  for state in reverse states[..states.size - 1] {
    tab.click(css("[aria-label=Undo]"))
    expect work(tab) == state
  }

  for state in states[1..] {
    tab.click("Redo")
    expect work(tab) == state
  }
}
