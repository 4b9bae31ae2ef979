import test_tabs { css }

import ./page_helpers { open_with, sentences }

with test_tabs

test "a kind of chore can be shown and hidden again" {
  tab = open_with(
    "docs: guide\ndocs: faq\ndocs: tags (#1)\nci: cache\nci!: new runner\nfeat: tags (#1)"
  )
  expect tab.texts(css(".chore")) == ["Docs 2", "Build and CI 1"]
  tab.click("Hide Docs")
  expect sentences(tab) == ["New runner", "Tags #1", "Faq", "Guide"]
  tab.click("Hide Docs")
  expect sentences(tab) == ["New runner", "Tags #1"]
}

test "a muted word hides every entry that has it but a breaking one" {
  tab = open_with("feat(beta): sync\nfeat(beta)!: new format\nfix: crash")
  tab.type("Messages that mention", "beta")
  expect sentences(tab) == ["beta: New format", "Crash"]
}
