// When a request that's marked as breaking is announced, and by which line.
import test_tabs { css }

import ./log_helpers { Trunk, revert_at, without_parents }
import ./outcomes
import ./page_helpers {
  bump, no_bump, open_with, questions, reasons, replace_log, rewrite, sentences, under,
}
import ./stage_helpers { Stages, no_entries, rows }

fn breaking_rows(log: Str) -> List<Text> {
  ["Breaking changes", ..] = rows(log) else return []
  rest = rows(log)[1..]
  rest[..rest.find_where(row => not row.trim().starts_with("- ")) else rest.size]
}

fn dropped_v1() -> Trunk { Trunk {}.merge(20, "feat!: drop v1", ["Rename it"]) }

test "a breaking title reads just as it does with --first-parent" {
  title = each(
    "feat!: drop v1",
    "fix(api)!: drop v1 (#7)",
    "SHOP-7 chore!: drop v1",
    "[breaking] Drop v1",
    "Drop v1 (breaking)",
    "BREAKING: drop v1",
    "BREAKING CHANGE: drop v1",
    "💥 Drop v1",
    ":boom: Drop v1",
    "Drop v1\n\nCloses #7\nBREAKING CHANGE: Use v2.",
    "revert!: add v1",
  )
  expected = breaking_rows(Trunk {}.merge(20, title, []).log)
  expect expected[0].contains("#20)") or expected[0].contains("#20, ")
  expect breaking_rows(Trunk {}.merge(20, title, ["Rename it"]).log) == expected
}

test "a title in quotes is breaking if the mark is its own, or it brings a breaking change back" {
  expect breaking_rows(Trunk {}.merge(20, `Revert "Add v1" [breaking]`, ["Rename it"]).log)
    == ["- Reverted: Add v1 (#20)"]
  expect breaking_rows(Trunk {}.merge(20, `Reland "feat!: drop v1"`, ["Rename it"]).log)
    == ["- Drop v1 (#20)"]
}

test "a title that looks like a footer is still only a title" {
  log = Trunk {}.merge(20, "BREAKING CHANGE: drop v1", ["feat!: use v2"]).log
  expect breaking_rows(without_parents(log)) == ["- Use v2"]
}

test "a footer keeps its line beside a breaking commit" {
  log = Trunk {}.merge(20, "Drop v1\n\nBREAKING CHANGE: Move.", ["feat!: use v2"]).log
  title: List<Text> = ["- Drop v1 (#20)", "  - **To upgrade:** Move."]
  expect breaking_rows(log) == title + ["  - **Breaking:** Use v2"]
  expect breaking_rows(without_parents(log)) == ["- Use v2"] + title
}

test "a commit that's reverted can't speak for its request" {
  log = Trunk {}.merge(20, "feat!: drop v1", ["feat!: use v2", "Rename it"]).push(revert_at(1)).log
  expect rows(log) == ["Breaking changes", "- Drop v1 (#20)", "Other changes", "- Rename it"]
}

test "a request inside another speaks for both" {
  log = Trunk {}.merge_branch(dropped_v1(), 21, "feat!: version two").log
  expect breaking_rows(log) == ["- Drop v1 (#20)"]
}

test "an unfolded request's commits keep their entries, and a later fix folds into its own" {
  expect rows(without_parents(Trunk {}.merge(20, "feat!: drop v1", ["feat: add v2 (#20)"]).log))
    == ["Breaking changes", "- Drop v1 (#20)", "New features", "- Add v2 (#20)"]
  mended = dropped_v1().push("fix: a slip (#20)").log
  expect rows(without_parents(mended))
    == ["Breaking changes", "- Drop v1 (#20)", "Other changes", "- Rename it"]
}

test "a request whose branch reverts its own work has nothing to announce" {
  log = Trunk {}.merge(20, "feat!: drop v1", ["Use v2", `Revert "Use v2"`]).log
  Stages { groups, distilled, .. } = Stages(log)
  expect rows(log) == no_entries
  expect outcomes.explain(groups, distilled, 2) == "All that it brought in was reverted"
}

test "a commit that only reads like a merge is work that's left" {
  subject = each("Merge tag clouds into the sidebar", `Revert "Merge pull request #3 from bo/v1"`)
  log = Trunk {}.merge(20, "feat!: drop v1", [subject, "Tidy"]).push(revert_at(2)).log
  expect breaking_rows(log) == ["- Drop v1 (#20)"]
}

test "without --parents, a title stays unless the log shows that no work is left" {
  log = Trunk {}.merge(20, "feat!: drop v1", ["Use v2", "Tidy"]).push(revert_at(2)).log
  expect breaking_rows(without_parents(log)) == ["- Drop v1 (#20)"]
}

test "the merge of a revert is routine, whatever its title quotes" {
  expect breaking_rows(Trunk {}.merge(20, `Revert "feat!: drop v1"`, ["Revert 9999999"]).log)
    .is_empty()
  log = Trunk {}
    .merge(20, "Add v1", ["Rename it"])
    .merge(21, "revert!: add v1", [`Revert "Add v1"`]).log
  expect rows(log) == no_entries
}

// "Add v1" is on the trunk, and the request reverts it and does something else too.
fn revert_and_more(title: Str, change: Str = "Add v1") -> Text {
  Trunk {}.push(change).merge(21, title, ["Revert \"{change}\"", "Rename it"]).log
}

test "a request's own mark is announced if it does more than revert" {
  expect rows(revert_and_more(each("revert!: add v1", `Revert "Add v1" [breaking]`)))
    == ["Breaking changes", "- Reverted: Add v1 (#21)", "Other changes", "- Rename it"]
}

test "a request that reverts a breaking change isn't breaking, even if it does more" {
  title = each(`Revert "feat!: add v1"`, "revert: feat!: add v1", "Revert feat(api)!: add v1")
  expect rows(revert_and_more(title, change: "feat!: add v1")) == ["Other changes", "- Rename it"]
}

test "a quoted mark isn't lost to a revert of something else" {
  expect breaking_rows(revert_and_more(`Reland "feat!: drop v0"`)) == ["- Drop v0 (#21)"]
}

test "a change that's brought back by hash speaks for the title that quotes it" {
  log = Trunk {}
    .push("feat!: drop v1")
    .push(revert_at(1))
    .merge(22, `Reland "feat!: drop v1"`, [revert_at(2), "Rename it"]).log
  expect breaking_rows(log) == ["- Drop v1"]
}

test "a breaking request that comes back is announced once" {
  (off, on) = (`Revert "feat!: drop v1"`, `Revert "Revert "feat!: drop v1""`)
  log = dropped_v1().merge(21, off, [off]).merge(22, on, [on]).log
  expect rows(log) == ["Breaking changes", "- Drop v1 (#20)"]
}

test "a commit that brings a breaking change back speaks for its request" {
  log = dropped_v1()
    .push(`Revert "feat!: drop v1"`)
    .merge(22, "feat!: drop v1 after all", [`Reapply "feat!: drop v1"`]).log
  expect breaking_rows(log) == ["- Drop v1 (#20)"]
}

const settings_title = "feat!: read settings from app.toml"
const with_footer = "New settings file\n\nBREAKING CHANGE: Rename app.ini to app.toml."
const renaming = "Rename the config file"

test "an unfolded breaking title gets an entry, whatever the filters" with test_tabs {
  tab = open_with(without_parents(Trunk {}.merge(20, settings_title, [renaming]).log))
  for muted in ["", "settings, merge"] {
    tab.type("Messages that mention", muted)
    expect under(tab, "breaking") == ["Read settings from app.toml #20"]
    expect under(tab, "other") == ["Rename the config file"] and sentences(tab).size == 2
    expect bump(tab) == "Major for 1 breaking change"
  }

  expect reasons(tab)
    == ["Breaking changes › Read settings from app.toml", "Other changes › Rename the config file"]
}

test "a breaking commit speaks for its unfolded request" with test_tabs {
  tab = open_with(
    without_parents(Trunk {}.merge(20, settings_title, ["feat!: rename the config file"]).log)
  )
  expect sentences(tab) == ["Rename the config file"] and under(tab, "breaking").size == 1
  expect bump(tab) == "Major for 1 breaking change"
  expect reasons(tab)[0] == "Routine: Merges"
}

test "a folded request is breaking by its title or by a commit, and is counted once"
    with test_tabs {
  tab = open_with(Trunk {}.merge(20, settings_title, [renaming, settings_title]).log)
  expect under(tab, "breaking") == ["Read settings from app.toml #20"] and sentences(tab).size == 1
  expect bump(tab) == "Major for 1 breaking change"

  commits: List<Str> = [renaming, "feat!: drop app.ini"]
  replace_log(tab, Trunk {}.merge(20, "feat: new settings", commits).log)
  tab.type("Messages that mention", "settings")
  expect under(tab, "breaking") == ["New settings #20", "Breaking: Drop app.ini"]
  expect sentences(tab).size == 2 and bump(tab) == "Major for 1 breaking change"
}

test "a title's line has the advice of the commit that shares it, in her words or its own"
    with test_tabs {
  tab = open_with(Trunk {}.merge(20, "New settings file", [with_footer]).log)
  expect tab.texts(css(".advice")) == ["To upgrade: Rename app.ini to app.toml."]
  rewrite(tab, "New settings file #20", "Settings have moved")
  tab.click(css(".advice"))
  tab.type("How to upgrade", "Run migrate.")
  tab.press("enter")
  expect tab.texts(css(".sentence, .advice"))
    == ["Settings have moved #20", "To upgrade: Run migrate."]

  tab.click("Options for Settings have moved")
  tab.click("Restore the original wording")
  expect tab.texts(css(".sentence, .advice"))
    == ["New settings file #20", "To upgrade: Rename app.ini to app.toml."]
}

test "a merge with a breaking footer reads as its title" with test_tabs {
  tab = open_with(Trunk {}.merge(20, with_footer, [renaming]).log)
  expect under(tab, "breaking") == ["New settings file #20"]
  expect tab.texts(css(".advice")) == ["To upgrade: Rename app.ini to app.toml."]
  expect sentences(tab).size == 1 and bump(tab) == "Major for 1 breaking change"
}

test "a breaking request isn't announced once it or all its commits are reverted" with test_tabs {
  body = each(settings_title, with_footer)
  (trunk, revert) = (Trunk {}.merge(20, body, [renaming]), "Revert \"{body.lines()[0]}\"")
  reverted = each(trunk.merge(21, revert, [revert]), trunk.push(revert_at(1, subject: renaming)))
  tab = open_with(reverted.log)
  expect sentences(tab).is_empty() and questions(tab).is_empty()
  expect bump(tab) == no_bump
}

test "her wording of a title waits while the request's work is reverted" with test_tabs {
  trunk = Trunk {}.merge(20, settings_title, [renaming])
  tab = open_with(trunk.log)
  rewrite(tab, "Read settings from app.toml #20", "Settings have moved")
  reverted = trunk.push(revert_at(1, subject: renaming))
  replace_log(tab, reverted.log)
  expect sentences(tab).is_empty()

  replace_log(tab, reverted.push("Revert 1000003").log)
  expect under(tab, "breaking") == ["Settings have moved #20"]
}
