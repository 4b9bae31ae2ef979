import test_tabs { css }

import ./helpers { commit }
import ./page_helpers { open_with, sentences }

with test_tabs

const log = "feat!: add themes\nfix: crash\nRevert that color thing"

test "a revert that names nothing can be paired by hand, for good or until it's unpaired" {
  tab = open_with(log)
  expect sentences(tab) == ["Add themes", "Crash", "Reverted: That color thing"]
  tab.click("Choose what it reverts")
  tab.type("Search the changes", "THEME")
  tab.press("enter")
  expect sentences(tab) == ["Crash"] and tab.count(css(".doubted")) == 0

  tab.type("Change messages", "feat: sync\n{log}")
  expect sentences(tab) == ["Sync", "Crash"]
  tab.click("Trace")
  tab.click("Unpair")
  expect tab.texts(css(".doubted")) == ["Revert that color thing"]
}

test "the question can be left open, or put to rest" {
  tab = open_with(log)
  tab.click("Choose what it reverts")
  tab.press("escape")
  expect tab.count(css(".doubted")) == 1
  tab.click("It's fine")
  expect tab.count(css(".doubted")) == 0 and sentences(tab).size == 3
}

test "a reverted merge is doubted if the log has no parents" {
  merge = "commit 3333333\nMerge: 0000000 2222222\n\n    Merge branch 'tags'\n\n"
  tab = open_with(
    commit("4444444", "Revert \"Tags\"\n\nThis reverts commit 3333333.")
      + merge
      + commit("2222222", "Color tags")
      + commit("1111111", "Add tags")
  )
  expect sentences(tab) == ["Add tags"]
  expect tab.has_text(css(".doubts"), "Paste git log --parents to cancel the rest.")
}
