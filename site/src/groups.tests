import ./log_helpers { Host, Prefix, commit, list_of }
import ./stage_helpers { groups_of }

// Each group as its lead's title and its size. The lines are given oldest first.
fn summary(lines: [Str]) -> List<Text> {
  groups = groups_of(list_of(lines))
  var found = List<Text>()
  for lead, members in groups.members() {
    if members.is_empty() or not groups.history.survives_reverts(lead) { continue }
    note = if groups.stranded.has(lead) { "stranded" } else { "{members.size}" }
    found.push("{groups.history.messages[lead].title()}: {note}")
  }

  found
}

test "a feature leads its group, even if a fix came first" {
  expect summary(["fix: prepare (#1)", "feat: tags (#1)", "fix: other (#2)", "docs: tags (#1)"])
    == ["Tags: 3", "Other: 1"]
}

expect summary(["feat: a (#1)", "fix: b (#1) (#2)", "fix: c (#2)"]) == ["A: 3"]
expect summary(["feat: a (#1)", "feat: b (#2)", "docs: both (#1, #2)"]) == ["A: 2", "B: 1"]
expect summary(["feat: a", "fixup! feat: a", "fix: b"]) == ["A: 2", "B: 1"]
expect summary(["1111111 Fix sync", "2222222 fix sync."]) == ["Fix sync: 2"]
expect summary(["Fix sync (#1)", "Fix sync (#2)"]) == ["Fix sync: 1", "Fix sync: 1"]

test "a fix can name its feature by hash" {
  expect groups_of(
    commit("2222222", "Fix it\n\nFixes: 1111111") + commit("1111111", "Add tags")
  ).lead_of == [0, 0]
}

test "follow-ups to a reverted feature are stranded, unless they're breaking" {
  expect summary([
    "feat: a (#1)",
    "fix: b (#1)",
    "fix!: c (#1)",
    `Revert "feat: a (#1)"`,
    "fix: d (#1)",
  ]) == ["B: stranded", "C: 2"]
  expect summary(["feat!: a", "fixup! feat!: a", `Revert "feat!: a"`]) == ["A: stranded"]
  expect summary([
    "feat: a (#1)",
    `Revert "a"`,
    `Reapply "a"`,
    "fix: b (#1)",
    `Revert "Reapply "a""`,
  ]) == ["B: stranded"]
}

test "a new try isn't a follow-up for naming the change that was reverted" {
  log = commit("3333333", "feat: dark mode, take two\n\nFixes the crash that got 1111111 reverted.")
    + commit("2222222", "Revert 1111111")
    + commit("1111111", "feat: dark mode")
  expect groups_of(log).stranded.is_empty()
}

test "a follow-up to a stranded follow-up is stranded too" {
  log = commit("4444444", "Revert 1111111")
    + commit("3333333", "fix: dark mode again\n\nFixes: 2222222")
    + commit("2222222", "fix: a crash in dark mode\n\nFixes: 1111111")
    + commit("1111111", "feat: dark mode")
  expect groups_of(log).stranded.get(2) == 0
}

test "they fold in again if the feature comes back" {
  start: List<Str> = ["feat: a (#1)", "fix: b (#1)", `Revert "feat: a (#1)"`]
  expect summary(start + [`Reapply "feat: a (#1)"`]) == ["A: 2"]
  expect summary(start + ["feat: a, done better (#1)"]) == ["A, done better: 2"]
}

expect summary(["fix: a (#1)", "fix: b (#1)", `Revert "fix: a (#1)"`]) == ["B: 1"]

type Issue = Int where 1 <= it <= 6

test "two changes share a group just if a chain of issues joins them" (
  changes: List<(Issue, Issue)>,
) {
  var lines = List<Text>()
  for at, (a, b) in changes { lines.insert(0, "fix: change {at} (#{a}, #{b})") }
  lead_of = groups_of(lines.join("\n")).lead_of

  for at, (start, _) in changes {
    var reached = Set<Int>.of([start])
    for _ in 0..6 {
      for (a, b) in changes {
        if reached.has(a) or reached.has(b) {
          reached.add(a)
          reached.add(b)
        }
      }
    }

    expect lead_of[at] == changes.find_where(((a, _)) => reached.has(a))
  }
}

type Step = feature | mend(choice: u8, is_feature: Bool) | toggle(choice: u8)
type Steps = List<Step> where it.size <= 20

// `feature` is the one that its chain of mends leads back to, and `last` the last word on it.
data Work { at: Int, feature: Int, last: Int, is_on: Bool = true }

test "what mends a feature is stranded just if the feature is reverted afterward, for good" (
  steps: Steps,
  is_newest_first: Bool,
) {
  var commits = List<Text>(), work = List<Work>()
  for step in steps {
    at = commits.size
    var message = "feat: part {at}"
    match step {
      :mend(choice, is_feature) if at > 0 => {
        Work { at: parent, feature, .. } = work[Int(choice) % work.size]
        message =
          "{if is_feature { "feat" } else { "fix" }}: part {at}\n\nFixes: {1_000_000 + parent}"
        work.push(Work { at, feature, last: at })
      }
      :toggle(choice) if at > 0 => {
        edit feature = work[work[Int(choice) % work.size].feature]
        message = "Revert {1_000_000 + feature.last}"
        (feature.last, feature.is_on) = (at, not feature.is_on)
      }
      else => work.push(Work { at, feature: work.size, last: at })
    }

    commits.push(commit("{1_000_000 + at}", message, day: at + 1))
  }

  if is_newest_first { commits.reverse() }
  stranded = groups_of(commits.join("")).stranded
  for Work { at, feature, .. } in work {
    root = work[feature]
    is_stranded = not root.is_on and root.at < at < root.last
    expect stranded.get(at) == if is_stranded { some(root.at) } else { none }
  }
}

type Drawn = Prefix where it is :plain | :feature | :breaking_fix | :fix | :chore

type Act =
  | merge(prefix: Drawn, cites_issue: Bool, commit_cites: Bool)
  | follow_up(choice: u8, prefix: Drawn, cites_issue: Bool)
  | toggle(choice: u8, is_merged: Bool)

type Acts = List<Act> where it.size <= 12

// The act at each position has two hashes, for the commit on the trunk and one on its branch.
fn trunk_hash(at: Int) -> Text { "{1_000_002 + 2 * at}" }

// With no host, each request is squashed. `sign` goes before its number either way.
fn log_of(acts: [Act], host: Host?, sign: Str) -> Text {
  var log = "", requests = List<(Int, Int, Text)>()
  for at, act in acts {
    (ids, number) = ("{trunk_hash(at)} {trunk_hash(at - 1)}", at + 10)
    var title = "", own = "", body = ""
    match act {
      :merge(prefix, cites_issue, commit_cites) => {
        title = "{prefix.text}topic {at}{if cites_issue { " (#1)" } else { "" }}"
        own = "fix: part {at}{if commit_cites { " ({sign}{number})" } else { "" }}"
        requests.push((number, at, title))
      }
      _ if requests.is_empty() => title = "chore: start {at}"
      :follow_up(choice, prefix, cites_issue) => {
        cited = if cites_issue { "#1" } else { "{sign}{requests[Int(choice) % requests.size].0}" }
        title = "{prefix.text}sequel {at} ({cited})"
      }
      :toggle(choice, is_merged) => {
        edit last = requests[Int(choice) % requests.size]
        (title, body) = ("Revert \"{last.2}\"", "\n\nThis reverts commit {trunk_hash(last.1)}.")
        if is_merged { own = title + body }
        last = (last.0, at, title)
      }
    }

    branch = "{1_000_001 + 2 * at}"
    added = match host {
      _ if own == "" => commit(ids, title + body, day: none)
      none => commit(ids, "{title} ({sign}{number}){body}", day: none)
      some(used) => commit("{ids} {branch}", used.merge_message(number, title), day: none)
        + commit("{branch} {trunk_hash(at - 1)}", own, day: none)
    }

    log = added + log
  }

  log
}

// The hash of each follow-up that's left out.
fn stranded_in(log: Str) -> List<Text> {
  groups = groups_of(log)
  groups.stranded.keys()
    .map(at => groups.history.messages[at])
    .filter(message => message.text.contains("sequel"))
    .map(message => message.hash)
}

test "a merged request strands the follow-ups that it would if it were squashed" (
  acts: Acts,
  host: Host,
) {
  expect stranded_in(log_of(acts, host, host.sign)) == stranded_in(log_of(acts, none, host.sign))
}

test "so does one whose title isn't in the log" {
  merge: Text = each(Host.github, Host.bitbucket).merge_message(10, "").trim()
  expect summary([merge, "fix: b (#10)", "Revert \"{merge}\""]) == ["B: stranded"]
}
