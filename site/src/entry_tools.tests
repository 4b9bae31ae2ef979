import test_tabs { css, role }

import ./log_helpers { dark_mode_log }
import ./page_helpers { open_with, replace_log, rewrite, sentences, split_off, under }

with test_tabs

test "an entry lists its messages, and a folded one can have a line" {
  tab = open_with("2222222 fix: colors (#1)\nfix: other\n1111111 feat: tags (#1)")
  tab.click("2 messages behind Tags")
  expect tab.texts(css(".sources code, .source"))
    == ["1111111", "feat: tags (#1)", "2222222", "fix: colors (#1)"]
  tab.click("Give it a line")
  expect sentences(tab) == ["Tags #1", "Colors", "Other"]
  tab.click("Fold it away")
  expect sentences(tab) == ["Tags #1", "Other"]
}

test "an entry can be hidden even after it's reworded, and Undo brings it back" {
  tab = open_with("feat: icons (#1)\nfeat: tags (#1)")
  rewrite(tab, "Icons", "Pictures")
  tab.click("Options for Tags")
  tab.click("Hide from the notes")
  expect sentences(tab).is_empty()
  tab.click("Undo")
  expect sentences(tab) == ["Tags #1", "Pictures"]
  tab.click("Options for Tags")
  tab.click("Restore the original wording")
  expect sentences(tab) == ["Tags #1", "Icons"]
}

test "an entry can be marked as breaking and moved back, and the bump follows" {
  tab = open_with("Rename the config file")
  for (heading, bump) in [("Breaking changes", "Major"), ("Fixes", "Patch")] {
    tab.click("Options for Rename the config file")
    tab.click("Move to")
    tab.click(role(:menuitemradio, heading))
    expect tab.texts(css(".paper h3, .bump strong")) == [bump, heading, "Thanks"]
    expect tab.is_focused("Options for Rename the config file")
  }
}

test "a breaking change can't be hidden, moved or folded away" {
  tab = open_with("chore!: no labels (#1)\nfeat: tags (#1)")
  expect sentences(tab) == ["Tags #1", "Breaking: No labels"]
  tab.click("2 messages behind Tags")
  expect tab.count(css(".sources li")) == 2
  expect tab.texts(css(".sources button")) == ["Make it its own entry"]
  tab.click("Options for Tags")
  expect tab.texts(role(:menuitem))
    == ["Fold into…", "Restore the original wording", "A breaking change can't be hidden"]
  expect tab.is_disabled("A breaking change can't be hidden")
}

test "a message can be made its own entry, which outlasts a longer log and a reload" {
  tab = open_with(dark_mode_log().log)
  tab.click("5 messages behind Dark mode")
  expect tab.count(css(".own-entry")) == 4
  split_off(tab, 2)
  split_off(tab, 4)
  dark: List<Text> = ["Dark mode #10, #7", "Add a theme picker"]
  fixes: List<Text> = ["Fix picker colors", "Dark contrast #7"]
  expect under(tab, "features") == dark and under(tab, "fixes") == fixes

  tab.click("Undo")
  expect under(tab, "fixes") == ["Fix picker colors"]
  tab.click("Redo")
  replace_log(tab, dark_mode_log().push("feat: add tags").log)
  tab.reload()
  expect under(tab, "features") == dark + ["Add tags"] and under(tab, "fixes") == fixes
}

test "a line that she has folded away can still be made an entry" {
  tab = open_with("feat: icons (#1)\nfeat: tags (#1)")
  tab.click("2 messages behind Tags")
  tab.click("Fold it away")
  split_off(tab, 2)
  expect sentences(tab) == ["Tags #1", "Icons #1"] and tab.count(css(".entry")) == 2
}
