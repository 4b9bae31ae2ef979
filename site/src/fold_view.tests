import test_tabs { css, role }

import ./log_helpers { Trunk, dark_mode_log, revert_at }
import ./page_helpers {
  bump, fold_into, open_with, questions, reasons, replace_log, sentences, split_off, under,
}

with test_tabs

fn sync_log() -> Trunk {
  Trunk {}
    .push("feat: add sync (#1)")
    .push("fix: sync loses tags (#2)")
    .push("feat: add export (#3)")
}

test "she can search the other entries by their words, numbers and headings" {
  tab = open_with(sync_log().push("feat!: Édition").log)
  tab.click("Options for Add sync")
  tab.click("Fold into…")
  labels: List<Text> = [
    "Édition · Breaking changes",
    "Add export · #3 · New features",
    "Sync loses tags · #2 · Fixes",
  ]
  expect tab.texts(role(:option)) == labels
  for place, search in ["édit", "#3", "fixes SYNC"] {
    tab.type("Search the entries", search)
    expect tab.texts(role(:option)) == [labels[place]]
  }

  tab.click("Cancel")
  expect sentences(tab).size == 4 and tab.is_disabled("Undo")
}

test "a fold gives the chosen entry the other's numbers, and outlasts a reload" {
  tab = open_with(sync_log().log)
  fold_into(tab, "Sync loses tags", "add sync")
  expect tab.is_focused(css("#entry-0"))
  tab.reload()
  expect sentences(tab) == ["Add sync #1, #2", "Add export #3"]
  expect tab.texts(css(".paper h3")) == ["New features", "Thanks"]
  expect tab.texts(css(".stage strong")) == ["3", "0", "1", "0", "2"]
  tab.click("Trace")
  expect tab.texts(css(".why"))[1..]
    == ["New features › Add sync, folded by you", "New features › Add sync"]
}

test "a feature or a breaking change that's folded into a fix keeps its line and its bump" {
  list = "fix: crash on save\nfeat: add autosave"
  tab = open_with(list)
  fold_into(tab, "Add autosave", "crash")
  fix: List<Text> = ["Crash on save", "Add autosave"]
  expect under(tab, "fixes") == fix and tab.count(css(".entry")) == 1
  expect bump(tab).starts_with("Minor")

  replace_log(tab, "feat!: drop v1\n{list}")
  fold_into(tab, "Drop v1", "crash")
  expect under(tab, "breaking") == fix + ["Breaking: Drop v1"] and tab.count(css(".entry")) == 1
  tab.click("Options for Crash on save")
  expect tab.is_disabled("A breaking change can't be hidden") and tab.is_disabled("Fold into…")
  tab.press("escape")

  tab.click("Undo")
  expect under(tab, "breaking") == ["Drop v1"] and under(tab, "fixes") == fix
}

test "what she has split off can be folded back" {
  tab = open_with(dark_mode_log().log)
  tab.click("5 messages behind Dark mode")
  split_off(tab, 2)
  split_off(tab, 4)
  fold_into(tab, "Fix picker colors", "dark mode")
  fold_into(tab, "Dark contrast", "dark mode")
  expect sentences(tab) == ["Dark mode #10, #7", "Add a theme picker"]
  expect tab.texts(css(".paper h3")) == ["New features", "Thanks"]
}

test "a move sets the bump, but doesn't lower it for what's folded in afterward" {
  tab = open_with("Tune saving\nfeat: add autosave")
  for (heading, size) in [("Fixes", "Minor"), ("Improvements", "Patch")] {
    tab.click("Options for Tune saving")
    tab.click("Move to")
    tab.click(role(:menuitemradio, heading))
    if heading == "Fixes" { fold_into(tab, "Add autosave", "tune") }
    expect bump(tab).starts_with(size)
  }
}

test "what she folded in follows the chosen change out of the notes, and back" {
  tab = open_with(sync_log().log)
  fold_into(tab, "Sync loses tags", "add sync")
  reverted = sync_log().push(revert_at(1))
  replace_log(tab, reverted.log)
  expect sentences(tab) == ["Add export #3"]
  tab.click("Trace")
  expect tab.texts(css(".why"))[2] == "Follows up 1000001, which was reverted"

  tab.click("Notes")
  replace_log(tab, reverted.push(revert_at(4)).log)
  expect sentences(tab) == ["Add sync #1, #2", "Add export #3"]
}

test "it follows a change that she pairs with a revert out of the notes too" {
  trunk = Trunk {}.push("feat: add themes").push("fix: contrast").push("feat: add export")
  tab = open_with(trunk.log)
  fold_into(tab, "Contrast", "add themes")
  replace_log(tab, trunk.push("Revert that color thing").log)
  expect questions(tab) == ["Revert that color thing"]
  tab.click("Choose what it reverts")
  tab.type("Search the changes", "feat: add themes")
  tab.press("enter")

  tab.reload()
  expect sentences(tab) == ["Add export"] and questions(tab).is_empty()
  expect bump(tab) == "Minor for 1 feature added or removed"
  expect reasons(tab)[2] == "Follows up 1000001, which was reverted"
}

test "the dialog offers every other entry, however many there are" {
  tab = open_with(List.filled_by(60, at => "fix: part {at}").join("\n"))
  tab.click("Options for Part 0")
  tab.click("Fold into…")
  expect tab.texts(css("dialog h2, dialog h2 + p")) == ["Fold it into which entry?", "Part 0"]
  expect tab.count(role(:option)) == 59
  tab.type("Search the entries", "themes")
  expect tab.is_visible("No other entry matches.")
}
