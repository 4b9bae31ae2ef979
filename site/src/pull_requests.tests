// What the page shows for pull requests that were merged with merge commits.
import test_tabs { BrowserTab, css }

import ./helpers { request, undated, without_parents }
import ./page_helpers { open_with, rewrite, sentences }

with test_tabs

fn under(tab: BrowserTab, heading: Str) -> List<Text> {
  tab.texts(css(".under-{heading} .sentence"))
}

fn bump(tab: BrowserTab) -> Text { tab.texts(css(".bump")).join("") }

fn questions(tab: BrowserTab) -> List<Text> { tab.texts(css(".doubted")) }

fn reasons(tab: BrowserTab) -> List<Text> {
  tab.click("Trace")
  tab.texts(css(".why"))
}

fn dark_mode(title: Str = "Dark mode") -> Text {
  request("4444444 1111111 3333333", 10, title)
    + undated("3333333 2222222", "feat: add dark colors")
    + undated("2222222 1111111", "feat: add a theme picker")
    + undated("1111111 0000000", "fix: crash on save")
}

fn dark_mode_reverted(title: Str = "Dark mode", body: Str = "") -> Text {
  request("6666666 4444444 5555555", 11, "Revert \"{title}\"")
    + undated("5555555 4444444", "Revert \"{title}\"\n\n{body}")
    + dark_mode(title)
}

test "a revert that quotes a request's title cancels the whole request" {
  tab = open_with(dark_mode_reverted(each("Dark mode", "feat: add a theme picker")))
  expect sentences(tab) == ["Crash on save"] and under(tab, "fixes") == ["Crash on save"]
  expect bump(tab) == "Patch for 1 fix or small change" and questions(tab).is_empty()
  expect reasons(tab) == [
    "Routine: Merges",
    "Reverts 4444444, 3333333, 2222222",
    "Reverted by 5555555",
    "Reverted by 5555555",
    "Reverted by 5555555",
    "Fixes › Crash on save",
  ]
}

test "a hash still reverts one of a request's commits alone" {
  tab = open_with(dark_mode_reverted("feat: add a theme picker", "This reverts commit 2222222."))
  expect sentences(tab) == ["Add dark colors", "Crash on save"]
  expect under(tab, "features") == ["Add dark colors"] and bump(tab).starts_with("Minor")
}

test "reverting the revert brings the request back, with her wording" {
  tab = open_with(dark_mode())
  rewrite(tab, "Add dark colors", "Easier on the eyes")
  tab.type("Change messages", dark_mode_reverted())
  expect sentences(tab) == ["Crash on save"]

  again = `Revert "Revert "Dark mode""`
  top = request("8888888 6666666 7777777", 12, again) + undated("7777777 6666666", again)
  tab.type("Change messages", top + dark_mode_reverted())
  expect under(tab, "features") == ["Add a theme picker", "Easier on the eyes"]
  expect under(tab, "fixes") == ["Crash on save"] and sentences(tab).size == 3
  expect bump(tab).starts_with("Minor") and questions(tab).is_empty()
}

test "without --parents, it cancels what it can of a request, and warns" {
  tab = open_with(without_parents(dark_mode_reverted()))
  expect sentences(tab) == ["Add a theme picker", "Crash on save"]
  expect tab.has_text(css(".doubts"), "Paste git log --parents to cancel the rest.")

  tab.type("Change messages", without_parents(dark_mode_reverted("feat: add a theme picker")))
  expect sentences(tab) == ["Crash on save"]
  expect tab.has_text(css(".doubts"), "Paste git log --parents to cancel the rest.")
}
