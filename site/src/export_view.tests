import test_tabs { css }

import ./page_helpers { open_with, rewrite }

with test_tabs

test "what's copied is what the page shows, with the wording that was still being typed" {
  tab = open_with("ci: cache (@bo)\nfix: colors (#1) (@ada)\nfeat: tags (#1) (@ada)")
  tab.type(css(".masthead input"), "1.0.0")
  tab.click(css(".sentence"))
  tab.type("Wording", "Tag your notes")
  tab.click("Copy notes")
  expect tab.copied()
    == "# Version 1.1.0\n\n## New features\n\n- Tag your notes (#1)\n\n## Thanks\n\n- @ada, for \"Tag your notes\"\n- @bo, for \"Cache\"\n"
  expect tab.is_visible("Copied as Markdown.")
}

test "the notes can be read and downloaded as plain text" {
  tab = open_with("fix: crash")
  rewrite(tab, "Crash", "No more *crashes*")
  tab.click("Export")
  expect tab.has_text(css(".results"), "- No more \\*crashes\\*")
  tab.click("Plain text")
  tab.click("Download")
  [file] = tab.downloads() else panic("expected one download")
  expect file.name == "release-notes.txt"
  expect file.text() == "Release notes\n=============\n\nFixes\n-----\n\n- No more *crashes*\n"
}
