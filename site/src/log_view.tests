import test_tabs { BrowserTab, css }

import ./page_helpers { open_with, questions, rewrite, sentences }

with test_tabs

fn undo_from_notice(tab: BrowserTab) { tab.click(css("button:not(.icon)", text: "Undo")) }

fn open_file_with(tab: BrowserTab, name: Str, text: Str) {
  tab.add_file(name, "text/plain", text.bytes)
  tab.type(css("input[type=file]"), name)
}

test "Clear and Open each offer an Undo" {
  log = "feat: add tags\nBREAKING CHANGE: drop Node 18\nRevert \"feat: add tags\""
  tab = open_with(log)
  tab.click("Clear")
  expect tab.value("Change messages") == ""
  undo_from_notice(tab)
  expect tab.value("Change messages") == log
  expect sentences(tab).is_empty() and questions(tab).size == 1

  open_file_with(tab, "log.txt", "fix: crash")
  expect sentences(tab) == ["Crash"]
  undo_from_notice(tab)
  expect tab.value("Change messages") == log
  expect sentences(tab).is_empty() and questions(tab).size == 1
}

type Act = clear | open | drop | reword
type Acts = List<Act> where it.size <= 4

// The saved log shows line ends, which the field doesn't.
fn work(tab: BrowserTab) -> (Text?, List<Text>) { (tab.stored(:local, "log"), sentences(tab)) }

test "Undo goes back exactly through all that she replaced or reworded, and Redo forward" (
  acts: Acts,
) {
  set_time_limit(120s)
  tab = open_with("feat: tags\n\n  Added by hand  \n")
  var states: List<(Text?, List<Text>)> = [work(tab)]
  expect states[0].0 is some(saved) and saved.contains("Added by hand")
  for at, act in acts {
    (name, text) = ("{at}.txt", "fix: part {at} \r\n\r\n")
    match act {
      :open => open_file_with(tab, name, text)
      :drop => {
        tab.add_file(name, "text/plain", text.bytes)
        tab.drop_files("Change messages", [name])
      }
      _ if sentences(tab).is_empty() => continue
      :clear => tab.click("Clear")
      :reword => rewrite(tab, sentences(tab)[0], "Wording {at}")
    }

    states.push(work(tab))
  }

  for state in reverse states[..states.size - 1] {
    tab.click(css("[aria-label=Undo]"))
    expect work(tab) == state
  }

  for state in states[1..] {
    tab.click("Redo")
    expect work(tab) == state
  }
}
