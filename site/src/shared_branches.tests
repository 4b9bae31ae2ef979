// A release that's merged from a shared branch, such as "develop", keeps its entries.
import test_tabs { BrowserTab, css }

import ./choices { Choices }
import ./kinds { Heading, Kind }
import ./log_helpers { Host, Prefix, Trunk, revert_at, without_parents }
import ./page_helpers {
  bump, no_bump, open_with, questions, replace_log, rewrite, sentences, under,
}
import ./stage_helpers { Stages, rows, thanks_rows }
import ./subject

fn first_two() -> Trunk {
  Trunk {}.push("feat: add export (#21)").push("fix: crash on save (#22)")
}

fn the_three() -> Trunk { first_two().push("perf: speed up start (#23)") }

fn released(branch: Trunk, body: Str = "Develop", source: Str = "develop") -> Trunk {
  Trunk {}.merge_branch(branch, 30, body, source: source)
}

fn expect_the_three(tab: BrowserTab, fix: Str = "Crash on save") {
  expect under(tab, "features") == ["Add export #21"]
  expect under(tab, "improvements") == ["Speed up start #23"]
  expect under(tab, "fixes") == ["{fix} #22"]
}

test "a release from a shared branch keeps its entries, with or without --parents" with test_tabs {
  log = each(
    released(the_three()),
    released(the_three(), body: "Sprint 42"),
    released(the_three(), source: "Dev"),
    released(the_three(), source: "release/2.1"),
  ).log
  tab = open_with(each(log, without_parents(log)))
  expect_the_three(tab)
  expect sentences(tab).size == 3 and tab.texts(css(".stage strong")) == ["4", "0", "0", "1", "3"]
  expect bump(tab).starts_with("Minor") and tab.count(css(".alert")) == 0
}

test "so does one on GitLab or Bitbucket" {
  (host, source) = each((Host.gitlab, "staging"), (Host.bitbucket, "release-2.1"))
  branch = Trunk {}.push("feat: add export").push("fix: crash on save").push("perf: speed up start")
  expect rows(Trunk {}.merge_branch(branch, 30, "January update", host: host, source: source).log)
    == [
      "New features", "- Add export", "Improvements", "- Speed up start", "Fixes",
      "- Crash on save",
    ]
}

test "a release's breaking title has an entry of its own, whatever the filters" with test_tabs {
  tab = open_with(released(the_three(), body: "feat!: version 3").log)
  tab.type("Messages that mention", each("", "version"))
  expect under(tab, "breaking") == ["Version 3 #30"] and sentences(tab).size == 4
  expect_the_three(tab)
  expect bump(tab) == "Major for 1 breaking change"
}

test "her wording keeps its own entry once the branch is merged" with test_tabs {
  tab = open_with(first_two().log)
  rewrite(tab, "Crash on save #22", "Saving is safe")
  replace_log(tab, released(the_three()).log)
  expect_the_three(tab, fix: "Saving is safe")
  expect sentences(tab).size == 3
}

test "a revert cancels the whole release by its title, or one commit by its hash" with test_tabs {
  tab = open_with(released(the_three()).push(`Revert "Develop"`).log)
  expect sentences(tab).is_empty() and questions(tab).is_empty()
  expect bump(tab) == no_bump

  replace_log(tab, released(the_three()).push(revert_at(1)).log)
  expect sentences(tab) == ["Speed up start #23", "Crash on save #22"]
  expect bump(tab).starts_with("Patch")
}

fn crash_fix(owner: Str, source: Str) -> Text {
  branch = Trunk {}.push("fix: crash on save").push("Address review")
  Trunk {}.merge_as(
    branch,
    Host.github.merge_message(32, "fix: crash on save", source: source, owner: owner),
  ).log
}

test "only the whole name of the branch makes it shared, and not its owner's" {
  (owner, source) = each(
    ("bo", "dev-tools"),
    ("bo", "main"),
    ("bo", "master"),
    ("bo", "feature/develop"),
    ("dev", "crash"),
  )
  expect rows(crash_fix(owner, source)) == ["Fixes", "- Crash on save (#32)"]
  expect rows(crash_fix("bo", "develop"))
    == ["Fixes", "- Crash on save", "Other changes", "- Address review"]
}

test "a merge that names no branch folds, unless its title is a shared branch's name" {
  log = Trunk {}.merge_as(first_two(), "Sprint 42 (#30)").log
  expect rows(log) == ["New features", "- Sprint 42 (#30, #21, #22)", "  - Add export"]
  expect Stages(log).suggestion.bump == :minor and thanks_rows(log) == [`- Ada, for "Sprint 42"`]
}

test "a request inside a release is folded, and only that is a reason to ask for --parents"
    with test_tabs {
  log = released(first_two().merge(24, "Dark mode", ["feat: colors", "Address review"])).log
  tab = open_with(log)
  expect sentences(tab) == ["Add export #21", "Dark mode #24", "Colors", "Crash on save #22"]
  replace_log(tab, without_parents(log))
  expect tab.count(css(".alert")) == 1

  replace_log(tab, "2222222 Merge pull request #30 from acme/develop\n1111111 Add export")
  expect sentences(tab) == ["Add export"] and tab.count(css(".alert")) == 0
}

test "with --first-parent, a release's title is all there is to announce" {
  log = Trunk {}.merge(30, "Sprint 42", [], source: "develop").log
  expect rows(log) == ["Other changes", "- Sprint 42 (#30)"]
}

test "her wording of a release that used to be folded still has a line" with test_tabs {
  tab = open_with(released(the_three(), source: "january").log)
  rewrite(tab, "Develop #30, #21, #22, #23", "The January update")
  replace_log(tab, released(the_three()).log)
  expect_the_three(tab)
  expect under(tab, "maintenance") == ["The January update #30"] and sentences(tab).size == 4
}

test "a breaking release doesn't take the line of a change whose issue it closes" {
  trunk = Trunk {}.push("fix: crash on save (#22)")
  branch = trunk.merge(24, "perf: speed up start (#23)", ["Load less"])
  body = "feat!: version 3\n\nCloses #22, #23"
  log = trunk.merge_branch(branch, 30, body, host: :gitlab, source: "develop").log
  expect rows(log) == [
    "Breaking changes",
    "- Version 3 (!30, #22, #23)",
    "Improvements",
    "- Speed up start (#23, #24)",
    "Fixes",
    "- Crash on save (#22)",
  ]
}

test "nor of one that it names by hash, though a later fix of its own folds into it"
    with test_tabs {
  trunk = released(the_three(), body: "feat!: version 3\n\nFixes: 1000002")
  tab = open_with(trunk.push("fix: a slip (#30)").log)
  expect under(tab, "breaking") == ["Version 3 #30"] and sentences(tab).size == 4
  expect_the_three(tab)
}

test "nor does a release that's only known by its title" {
  trunk = Trunk {}.push("fix: crash on save (#22)")
  expect rows(trunk.merge(30, "feat: sprint 42\n\nCloses #22", [], source: "develop").log)
    == ["New features", "- Sprint 42 (#30, #22)", "Fixes", "- Crash on save (#22)"]
}

test "a release that closes a reverted change's issue isn't a new try at it" {
  branch = Trunk {}.merge(10, "feat: sync (#1)", ["Add a queue"])
    .push("fix: sync stalls (#1)")
    .push(revert_at(2))
    .push("fix: explain that there's no sync (#1)")
  expected: List<Text> = ["Fixes", "- Explain that there's no sync (#1)"]
  expect rows(branch.log) == expected
  expect rows(released(branch, body: "feat: sprint 42\n\nCloses #1").log) == expected
}

test "the page asks about a revert that may have named a release by accident" with test_tabs {
  closing = released(the_three(), body: "Develop\n\nCloses #21")
  tab = open_with(closing.push("Revert #21").log)
  expect questions(tab) == ["Revert #21"]

  revert = `Revert "Develop"`
  log = released(Trunk {}.push(revert).push("fix: crash")).log
  replace_log(tab, without_parents(log))
  expect questions(tab) == [revert] and tab.has_text(css(".doubts"), "Paste git log --parents")
  replace_log(tab, log)
  expect sentences(tab) == ["Crash", "Reverted: Develop"]
}

// The rest draws any work on a shared branch, and checks the notes against those from just before
// its merge.

type Drawn = Prefix where it is :plain | :feature | :fix | :perf | :docs | :breaking_feat

// There are few topics and issues, so that they're often shared.
type Topic = tags | themes | sync
type Issue = Int where 1 <= it <= 2

data Change { prefix: Drawn, topic: Topic, issue: Issue? }

type Step = push(Change) | request(title: Change, commit: Change) | revert(choice: u8)
type Steps = List<Step> where it.size <= 6

type Stem = develop | development | dev | staging | next | release
type Source = whole(Stem) | below_release(Topic) | after_release(u8)

// Its body may close issues or mend a commit, and its own number may be one that the work cites.
data Merge {
  host: Host,
  source: Source,
  is_in_capitals: Bool,
  prefix: Drawn,
  number: Issue?,
  closes: (Issue?, Issue?),
  mends: u8?,
}

// With `title_only`, the log lacks the branch's commits.
type Format = with_parents | plain | title_only

fn Change.text(self) -> Text {
  "{@prefix.text}{@topic.name}{if @issue is some(issue) { " (#{issue})" } else { "" }}"
}

fn played(take trunk: Trunk, steps: [Step], host: Host) -> Trunk {
  for step in steps {
    size = trunk.size()
    trunk = match step {
      :push(change) => trunk.push(change.text())
      :request(title, commit) => trunk.merge(100 + size, title.text(), [commit.text()], host: host)
      :revert(choice) => trunk.push(revert_at(1 + Int(choice) % size))
    }
  }

  trunk
}

fn Merge.branch(self) -> Text {
  name: Text = match @source {
    :whole(stem) => stem.name
    :below_release(topic) => "release/{topic.name}"
    :after_release(minor) => "release-2.{minor}"
  }

  if @is_in_capitals { name.upper_ascii() } else { name }
}

// Where a merge names no branch, only its title can show that it's from a shared one.
fn Merge.title(self) -> Text {
  if @host == :titled { @branch() } else { "{@prefix.text}Sprint 42" }
}

fn Merge.message(self) -> Text {
  var body = "{@title()}\n"
  for closed in [@closes.0, @closes.1] {
    if closed is some(issue) { body.add("\nCloses #{issue}") }
  }

  if @mends is some(choice) { body.add("\nFixes: {1_000_001 + Int(choice) % 8}") }
  @host.merge_message(@number else 30, body, source: @branch())
}

// Each entry's heading, lines and numbers, with every chore shown but merges.
fn entries_of(log: Str, format: Format) -> List<(Heading, List<Text>, List<Text>)> {
  choices = Choices { shown_chores: Kind.all.filter(kind => kind != :merges) }
  pasted = if format == :plain { without_parents(log) } else { Text(log) }
  Stages(pasted, choices).distilled.entries
    .map(entry => (entry.heading, entry.lines.map(line => line.text), entry.issues))
}

test "merging a shared branch changes no entry, and adds at most its title" (
  on_trunk: Steps,
  on_branch: Steps,
  merge: Merge,
  format: Format,
) {
  trunk = played(Trunk {}.push("fix: crash"), on_trunk, merge.host)
  var branch = played(trunk.push("fix: stall"), on_branch, merge.host)
  if format == :title_only { branch.log = trunk.log }
  before = entries_of(branch.log, format)
  after = entries_of(trunk.merge_as(branch, merge.message()).log, format)
  may_add_title = merge.title().has('!') or format == :title_only
  title: List<Text> = [subject.read(merge.title()).title]
  expect after.filter(((_, lines, _)) => not may_add_title or lines != title) == before
}
