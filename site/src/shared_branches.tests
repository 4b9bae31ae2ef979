// What the page shows for a release that's merged from a shared branch, such as "develop".
import test_tabs { BrowserTab, css }

import ./log_helpers { Host, Trunk, revert_at, without_parents }
import ./page_helpers {
  bump, no_bump, open_with, questions, replace_log, rewrite, sentences, under,
}
import ./stage_helpers { rows }

with test_tabs

fn first_two() -> Trunk {
  Trunk {}.push("feat: add export (#21)").push("fix: crash on save (#22)")
}

fn the_three() -> Trunk { first_two().push("perf: speed up start (#23)") }

fn released(branch: Trunk, body: Str = "Develop", source: Str = "develop") -> Trunk {
  Trunk {}.merge_branch(branch, 30, body, source: source)
}

fn expect_the_three(tab: BrowserTab, fix: Str = "Crash on save") {
  expect under(tab, "features") == ["Add export #21"]
  expect under(tab, "improvements") == ["Speed up start #23"]
  expect under(tab, "fixes") == ["{fix} #22"]
}

test "a release from a shared branch keeps its entries, with or without --parents" {
  log = each(
    released(the_three()),
    released(the_three(), body: "Sprint 42"),
    released(the_three(), source: "Dev"),
    released(the_three(), source: "release/2.1"),
  ).log
  tab = open_with(each(log, without_parents(log)))
  expect_the_three(tab)
  expect sentences(tab).size == 3 and tab.texts(css(".stage strong")) == ["4", "0", "0", "1", "3"]
  expect bump(tab).starts_with("Minor") and tab.count(css(".alert")) == 0
}

test "so does one on GitLab or Bitbucket" {
  (host, source) = each((Host.gitlab, "staging"), (Host.bitbucket, "release-2.1"))
  branch = Trunk {}.push("feat: add export").push("fix: crash on save").push("perf: speed up start")
  expect rows(Trunk {}.merge_branch(branch, 30, "January update", host: host, source: source).log)
    == [
      "New features", "- Add export", "Improvements", "- Speed up start", "Fixes",
      "- Crash on save",
    ]
}

test "a release's breaking title has an entry of its own, whatever the filters" {
  tab = open_with(released(the_three(), body: "feat!: version 3").log)
  tab.type("Messages that mention", each("", "version"))
  expect under(tab, "breaking") == ["Version 3 #30"] and sentences(tab).size == 4
  expect_the_three(tab)
  expect bump(tab) == "Major for 1 breaking change"
}

test "her wording keeps its own entry once the branch is merged" {
  tab = open_with(first_two().log)
  rewrite(tab, "Crash on save #22", "Saving is safe")
  replace_log(tab, released(the_three()).log)
  expect_the_three(tab, fix: "Saving is safe")
  expect sentences(tab).size == 3
}

test "a revert cancels the whole release by its title, or one commit by its hash" {
  tab = open_with(released(the_three()).push(`Revert "Develop"`).log)
  expect sentences(tab).is_empty() and questions(tab).is_empty()
  expect bump(tab) == no_bump

  replace_log(tab, released(the_three()).push(revert_at(1)).log)
  expect sentences(tab) == ["Speed up start #23", "Crash on save #22"]
  expect bump(tab).starts_with("Patch")
}

fn crash_fix(owner: Str, source: Str) -> Text {
  branch = Trunk {}.push("fix: crash on save").push("Address review")
  Trunk {}.merge_as(
    branch,
    Host.github.merge_message(32, "fix: crash on save", source: source, owner: owner),
  ).log
}

test "only the whole name of the branch makes it shared, and not its owner's" {
  (owner, source) = each(
    ("bo", "dev-tools"),
    ("bo", "main"),
    ("bo", "master"),
    ("bo", "feature/develop"),
    ("dev", "crash"),
  )
  expect rows(crash_fix(owner, source)) == ["Fixes", "- Crash on save (#32)"]
  expect rows(crash_fix("bo", "develop"))
    == ["Fixes", "- Crash on save", "Other changes", "- Address review"]
}

test "a request inside a release is folded, and only that is a reason to ask for --parents" {
  log = released(first_two().merge(24, "Dark mode", ["feat: colors", "Address review"])).log
  tab = open_with(log)
  expect sentences(tab) == ["Add export #21", "Dark mode #24", "Colors", "Crash on save #22"]
  replace_log(tab, without_parents(log))
  expect tab.count(css(".alert")) == 1

  replace_log(tab, "2222222 Merge pull request #30 from acme/develop\n1111111 Add export")
  expect sentences(tab) == ["Add export"] and tab.count(css(".alert")) == 0
}

test "with --first-parent, a release's title is all there is to announce" {
  log = Trunk {}.merge(30, "Sprint 42", [], source: "develop").log
  expect rows(log) == ["Other changes", "- Sprint 42 (#30)"]
}

test "her wording of a release that used to be folded still has a line" {
  tab = open_with(released(the_three(), source: "january").log)
  rewrite(tab, "Develop #30, #21, #22, #23", "The January update")
  replace_log(tab, released(the_three()).log)
  expect_the_three(tab)
  expect under(tab, "maintenance") == ["The January update #30"] and sentences(tab).size == 4
}

test "a breaking release doesn't take the line of a change whose issue it closes" {
  trunk = Trunk {}.push("fix: crash on save (#22)")
  branch = trunk.merge(24, "perf: speed up start (#23)", ["Load less"])
  body = "feat!: version 3\n\nCloses #22, #23"
  log = trunk.merge_branch(branch, 30, body, host: :gitlab, source: "develop").log
  expect rows(log) == [
    "Breaking changes",
    "- Version 3 (!30, #22, #23)",
    "Improvements",
    "- Speed up start (#23, #24)",
    "Fixes",
    "- Crash on save (#22)",
  ]
}

test "nor of one that it names by hash, though a later fix of its own folds into it" {
  trunk = released(the_three(), body: "feat!: version 3\n\nFixes: 1000002")
  tab = open_with(trunk.push("fix: a slip (#30)").log)
  expect under(tab, "breaking") == ["Version 3 #30"] and sentences(tab).size == 4
  expect_the_three(tab)
}

test "nor does a release that's only known by its title" {
  trunk = Trunk {}.push("fix: crash on save (#22)")
  expect rows(trunk.merge(30, "feat: sprint 42\n\nCloses #22", [], source: "develop").log)
    == ["New features", "- Sprint 42 (#30, #22)", "Fixes", "- Crash on save (#22)"]
}

test "a release that closes a reverted change's issue isn't a new try at it" {
  branch = Trunk {}.merge(10, "feat: sync (#1)", ["Add a queue"])
    .push("fix: sync stalls (#1)")
    .push(revert_at(2))
    .push("fix: explain that there's no sync (#1)")
  expected: List<Text> = ["Fixes", "- Explain that there's no sync (#1)"]
  expect rows(branch.log) == expected
  expect rows(released(branch, body: "feat: sprint 42\n\nCloses #1").log) == expected
}

test "the page asks about a revert that may have named a release by accident" {
  closing = released(the_three(), body: "Develop\n\nCloses #21")
  tab = open_with(closing.push("Revert #21").log)
  expect questions(tab) == ["Revert #21"]

  revert = `Revert "Develop"`
  log = released(Trunk {}.push(revert).push("fix: crash")).log
  replace_log(tab, without_parents(log))
  expect questions(tab) == [revert] and tab.has_text(css(".doubts"), "Paste git log --parents")
  replace_log(tab, log)
  expect sentences(tab) == ["Crash", "Reverted: Develop"]
}
