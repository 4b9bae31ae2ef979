import test_tabs { css, role }

import ./log_helpers { commit }
import ./page_helpers { bump, open_with, questions, sentences, under }

with test_tabs

const log = "feat!: add themes\nfix: crash\nRevert that color thing"

test "a revert that names nothing can be paired by hand, for good or until it's unpaired" {
  tab = open_with(log)
  expect sentences(tab) == ["Add themes", "Crash", "Reverted: That color thing"]
  tab.click("Choose what it reverts")
  tab.type("Search the changes", "THEME")
  tab.press("enter")
  expect sentences(tab) == ["Crash"] and tab.count(css(".doubted")) == 0

  tab.type("Change messages", "feat: sync\n{log}")
  expect sentences(tab) == ["Sync", "Crash"]
  tab.click("Trace")
  tab.click("Unpair")
  expect tab.texts(css(".doubted")) == ["Revert that color thing"]
}

test "a change that's made again after a revert that she paired is announced" {
  tab = open_with("Revert that color thing\nfeat!: add themes")
  tab.click("Choose what it reverts")
  tab.type("Search the changes", "theme")
  tab.press("enter")
  expect sentences(tab).is_empty()

  tab.type(
    "Change messages",
    each(
      "feat!: add themes\nRevert that color thing\nfeat!: add themes",
      "3333333 feat!: add themes\n2222222 Revert that color thing\n1111111 feat!: add themes",
    ),
  )
  expect tab.texts(css(".under-breaking .sentence")) == ["Add themes"]
}

test "her pairing takes the try that's left, though a log with no dates was read backward" {
  tab = open_with(
    "1111111 Add themes\n2222222 Revert \"Add themes\"\n3333333 Add themes\n4444444 Revert that"
  )
  tab.click("Choose what it reverts")
  tab.type("Search the changes", "theme")
  tab.press("enter")
  expect sentences(tab).is_empty()
}

test "of two changes with one subject, her pairing takes the one that she picks" {
  tab = open_with("3333333 Revert that\n2222222 Tune it\n1111111 Tune it")
  tab.click("Choose what it reverts")
  tab.type("Search the changes", "1111111")
  tab.press("enter")
  tab.click("Trace")
  expect tab.texts(css(".why"))
    == ["Reverts 1111111", "Other changes › Tune it", "Reverted by 3333333"]
}

test "the dialog offers the latest fifty changes, and a search finds the rest" {
  tab = open_with("Revert that\n" + List.filled_by(60, at => "fix: part {at}").join("\n"))
  tab.click("Choose what it reverts")
  expect tab.texts(css("dialog h2, dialog code")) == ["Which change does it revert?", "Revert that"]
  expect tab.texts(role(:option)) == List.filled_by(50, at => "fix: part {at} · line {at + 2}")
  tab.type("Search the changes", "part 59")
  expect tab.texts(role(:option)) == ["fix: part 59 · line 61"]
  tab.type("Search the changes", "themes")
  expect tab.is_visible("No change matches.")
}

test "the question can be left open, or put to rest" {
  tab = open_with(log)
  tab.click("Choose what it reverts")
  tab.press("escape")
  expect tab.count(css(".doubted")) == 1
  tab.click("It's fine")
  expect tab.count(css(".doubted")) == 0 and sentences(tab).size == 3
}

test "a reverted merge is doubted if the log has no parents" {
  merge = "commit 3333333\nMerge: 0000000 2222222\n\n    Merge branch 'tags'\n\n"
  tab = open_with(
    commit("4444444", "Revert \"Tags\"\n\nThis reverts commit 3333333.")
      + merge
      + commit("2222222", "Color tags")
      + commit("1111111", "Add tags")
  )
  expect sentences(tab) == ["Add tags"]
  expect tab.has_text(css(".doubts"), "Paste git log --parents to cancel the rest.")
}

test "the page asks if a line with no hash may be a second copy or a new try" {
  (change, revert) = ("feat!: add tags", `Revert "feat!: add tags"`)
  tab = open_with(
    each(
      "{change}\n{revert}\n{change}",
      "{change}\n2222222 {revert}\n1111111 {change}",
      "Ada (2):\n      {change}\n      {change}\n\nBo (1):\n      {revert}",
    )
  )
  expect tab.texts(css(".doubted")) == [revert]
  expect tab.has_text(css(".doubts"), "Replace the log with the output of git log to be sure.")
  tab.click("It's fine")
  expect tab.count(css(".doubted")) == 0
}

test "it asks if pastes that overlap don't show which try came before which revert" {
  (first, second) =
    ("1111111 Tags\n2222222 Revert \"Tags\"", "3333333 Tags\n4444444 Revert \"Tags\"")
  tab = open_with("{first.lines().reversed().join("\n")}\n{first}\n{second}")
  expect tab.texts(css(".doubted")) == [`Revert "Tags"`, `Revert "Tags"`]
}

test "a revert that also undoes an earlier release is announced if it's breaking, or asked about" {
  (fix, body) = (commit("1111111", "fix: sync stall"), "This reverts commits 1111111 and 9999999.")
  tab = open_with(
    commit("2222222", "Revert sync\n\n{body}\n\nBREAKING CHANGE: Export first.") + fix
  )
  expect sentences(tab) == ["Reverted: Sync"]
    and tab.texts(css(".advice")) == ["To upgrade: Export first."]
  expect tab.texts(css(".bump")) == ["Major for 1 breaking change"]

  tab.type("Change messages", commit("2222222", "Revert sync\n\n{body}") + fix)
  expect sentences(tab).is_empty()
  expect tab.has_text(css(".doubts"), "This also reverts a commit that isn't in your log.")
}

test "her answer about one revert isn't taken for another with its subject" {
  older = "2222222 Revert last commit\n1111111 Add tags"
  tab = open_with(older)
  tab.click("Choose what it reverts")
  tab.type("Search the changes", "tags")
  tab.press("enter")
  tab.type("Change messages", "4444444 Revert last commit\n3333333 Add themes\n{older}")
  expect tab.texts(css(".doubted")) == ["Revert last commit"]

  tab.click("Choose what it reverts")
  tab.type("Search the changes", "themes")
  tab.press("enter")
  expect sentences(tab).is_empty()
}

fn reverted_by_number() -> Text {
  commit("3333333 2222222", "Revert #12", day: 3)
    + commit("2222222 1111111", "feat!: drop the v1 API (#12)", day: 2)
    + commit("1111111 0000000", "feat: add sync (#12)", day: 1)
}

fn with_a_fix() -> Text {
  commit("4444444 3333333", "fix: crash on save") + reverted_by_number()
}

test "the page asks about a revert by number, and she can choose one change that it canceled" {
  tab = open_with(reverted_by_number())
  expect sentences(tab).is_empty() and questions(tab) == ["Revert #12"]
  expect tab.texts(css(".quotes li"))
    == ["feat: add sync (#12) · 1111111", "feat!: drop the v1 API (#12) · 2222222"]
  expect tab.has_text(
    css(".doubts"),
    "Anything that it took from an earlier release isn't in the notes.",
  )

  tab.click("Choose what it reverts")
  tab.type("Search the changes", "sync")
  tab.press("enter")
  for (pasted, fixes) in [(reverted_by_number(), 0), (with_a_fix(), 1)] {
    tab.type("Change messages", pasted)
    expect questions(tab).is_empty() and bump(tab) == "Major for 1 breaking change"
    expect under(tab, "breaking") == ["Drop the v1 API #12"] and sentences(tab).size == 1 + fixes
  }
}

test "or she can say that it's fine, which outlasts a longer log too" {
  tab = open_with(reverted_by_number())
  tab.click("It's fine")
  tab.type("Change messages", with_a_fix())
  tab.reload()
  expect sentences(tab) == ["Crash on save"] and questions(tab).is_empty()
}

test "the page asks about a revert that cancels what may be a breaking change of its own" {
  line = "BREAKING CHANGE: drop Node 18"
  list = "feat: add tags\n{line}\nRevert \"feat: add tags\""
  tab = open_with(list)
  expect sentences(tab).is_empty() and questions(tab) == [`Revert "feat: add tags"`]
  expect tab.texts(css(".quotes li")) == [line]
  expect tab.has_text(css(".doubts"), "Bullets or hashes would make it a change of its own.")

  tab.type("Change messages", list.replace(line, "  {line}"))
  expect sentences(tab).is_empty() and questions(tab).is_empty()
}
