import test_tabs { css, open_tab }

import ./log_helpers { commit }
import ./page_helpers { open_with, rewrite }

with test_tabs

test "her wording outlasts a longer log and a reload" {
  tab = open_with("1111111 feat(ui): add tags (#1)")
  rewrite(tab, "ui: Add tags #1", "Tag your notes")
  tab.click("Clear")
  tab.type(
    "Change messages",
    "3333333 fix: colors (#1)\n1111111 feat(ui): add tags (#1)\n2222222 feat: sync",
  )
  tab.reload()
  expect tab.texts(css(".sentence")) == ["Sync", "Tag your notes #1"]
  expect tab.count(css(".pen")) == 1
}

test "leaving the field saves, Escape doesn't, and a blank brings back the original" {
  tab = open_with("feat(ui): tags")
  tab.click(css(".sentence"))
  expect tab.value("Wording") == "ui: Tags" and tab.is_focused("Wording")
  tab.type("Wording", "Kept")
  tab.focus("Change messages")
  expect tab.is_focused("Change messages")

  tab.click(css(".sentence"))
  tab.type("Wording", "Dropped")
  tab.press("escape")
  expect tab.texts(css(".sentence")) == ["Kept"] and tab.is_focused(css(".line button"))

  rewrite(tab, "Kept", "  ")
  expect tab.texts(css(".sentence")) == ["ui: Tags"] and tab.count(css(".pen")) == 0
}

test "a breaking change can be given advice" {
  tab = open_with("feat!: tags")
  tab.click("Say how to upgrade…")
  tab.type("How to upgrade", "Rename `labels`.")
  tab.press("enter")
  expect tab.texts(css(".advice")) == ["To upgrade: Rename labels."]
}

test "a rewording can be undone and redone, and one that changes nothing isn't a step" {
  tab = open_with("feat: tags")
  rewrite(tab, "Tags", "Tags")
  expect tab.is_disabled("Undo")
  rewrite(tab, "Tags", "One")
  rewrite(tab, "One", "Two")
  tab.press("ctrl+z")
  expect tab.texts(css(".sentence")) == ["One"]
  tab.click("Undo")
  expect tab.texts(css(".sentence")) == ["Tags"]
  tab.click("Redo")
  expect tab.texts(css(".sentence")) == ["One"]
}

test "two tabs keep each other's wording, and neither can undo the other's" {
  first = open_with("feat: sync\nfeat: tags")
  second = open_tab("/")
  rewrite(first, "Tags", "One")
  first.click(css(".sentence", text: "One"))
  first.type("Wording", "One, again")
  rewrite(second, "Sync", "Two")
  expect first.is_disabled("Undo")
  first.press("enter")
  for tab in [first, second] { expect tab.texts(css(".sentence")) == ["One, again", "Two"] }
}

test "a new release erases her wording only if she agrees" {
  tab = open_with("feat: tags")
  rewrite(tab, "Tags", "Mine")
  tab.click("New release")
  tab.click("Cancel")
  expect tab.texts(css(".sentence")) == ["Mine"]
  tab.click("New release")
  tab.click("Erase")
  expect tab.value("Change messages") == ""
  tab.type("Change messages", "feat: tags")
  expect tab.texts(css(".sentence")) == ["Tags"]
}

test "her words for one commit outlast those for another with its subject" {
  first = commit("1111111", "chore!: update\n\nBREAKING CHANGE: Node 20.")
  tab = open_with(first)
  rewrite(tab, "Update", "Drop Node 18")
  tab.click(css(".advice"))
  tab.type("How to upgrade", "Install Node 20.")
  tab.press("enter")

  tab.type(
    "Change messages",
    commit("2222222", "chore!: update\n\nBREAKING CHANGE: Postgres 16.") + first,
  )
  expect tab.texts(css(".advice")) == ["To upgrade: Install Node 20.", "To upgrade: Postgres 16."]
  rewrite(tab, "Breaking: Drop Node 18", "Drop Postgres 12")
  expect tab.texts(css(".sentence")) == ["Drop Node 18", "Breaking: Drop Postgres 12"]
}
