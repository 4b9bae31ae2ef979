// A squashed request lists its commits in its body, and one of them may be a revert.
import test_tabs

import ./log_helpers { Prefix, Trunk, revert_at }
import ./page_helpers {
  bump, no_bump, open_with, questions, reasons, replace_log, sentences, under,
}
import ./stage_helpers { Stages, rows, thanks_rows }

const cache = "perf: cache sessions (#10)"
const xss = "fix: close XSS in the login form (#11)"

test "a squashed fix that also reverts something is announced" with test_tabs {
  start = Trunk {}.push(cache)
  trunk = start.push("{xss}\n\n* escape the name\n\n* {revert_at(1, subject: cache)}")
  tab = open_with(trunk.log)
  expect under(tab, "security") == ["Close XSS in the login form #11"] and sentences(tab).size == 1
  expect bump(tab).starts_with("Patch") and questions(tab).is_empty()

  replace_log(tab, trunk.push(revert_at(2, subject: xss)).log)
  expect sentences(tab) == ["Cache sessions #10"]

  replace_log(tab, start.push("fix: stop caching sessions\n\nThis reverts commit 1000001.").log)
  expect sentences(tab).is_empty() and bump(tab).starts_with("No bump")
}

test "a squashed chore that also reverts something is routine, and earns thanks" with test_tabs {
  squash = "chore: tidy the cache (#11)\n\n* rename a field\n\n* {revert_at(1, subject: cache)}"
  log = Trunk {}.push(cache).signed("Bo").push(squash).log
  tab = open_with(log)
  expect sentences(tab).is_empty() and bump(tab) == no_bump
  expect reasons(tab)[0] == "Routine: Housekeeping"
  expect thanks_rows(log) == ["- Ada", `- Bo, for "Tidy the cache"`]
}

type Drawn = Prefix
  where it is :plain | :feature | :fix | :security | :perf | :removal | :docs | :breaking_fix

// The commits of a branch that do something new.
table Work      | text: Str {
  bare          | "escape the name"
  prefixed      | "fix(ui): escape the name"
  about_reverts | "Explain how to revert a page"
  with_body     | "escape the name\n\nIt was shown as HTML."
  mending       | "escape the name\n\nFixes: 1000001"
}

type Earlier = List<(Drawn, Bool)> where 1 <= it.size <= 3
type Commits = List<Work> where it.size <= 2

// The earlier changes, and a revert of the first and of each other that's drawn to be reverted.
fn history_of(earlier: [(Drawn, Bool)]) -> (Trunk, List<Text>) {
  var trunk = Trunk {}, reverts = List<Text>()
  for at, (prefix, is_reverted) in earlier {
    subject = "{prefix.text}part {at} (#{at + 1})"
    trunk = trunk.push(subject)
    if is_reverted or at == 0 { reverts.push(revert_at(at + 1, subject: subject)) }
  }

  (trunk.signed("Bo"), reverts)
}

fn squashed(subject: Str, commits: [Text]) -> Text {
  "{subject}\n\n{commits.map(commit => "* {commit}").join("\n\n")}"
}

test "squashing reverts into a change gives what they'd give as commits of their own" (
  earlier: Earlier,
  prefix: Drawn,
  first: Work,
  more: Commits,
  place: u8,
) {
  (trunk, reverts) = history_of(earlier)
  subject = "{prefix.text}the login form (#11)"
  var apart = copy trunk, commits = ([first] + more).map(work => Text(work.text))
  for revert in reverts {
    apart = apart.push(revert)
    commits.insert(Int(place) % (commits.size + 1), revert)
  }

  (log, expected) = (trunk.push(squashed(subject, commits)).log, apart.push(subject).log)
  expect rows(log) == rows(expected) and thanks_rows(log) == thanks_rows(expected)
  expect Stages(log).suggestion == Stages(expected).suggestion
}

test "a squash that lists only reverts, or is titled as one, has no entry" (
  earlier: Earlier,
  work: Work,
) {
  (trunk, reverts) = history_of(earlier)
  var apart = copy trunk
  for revert in reverts { apart = apart.push(revert) }
  message = each(
    squashed("fix: back to how it was (#11)", reverts),
    squashed("Revert the parts (#11)", reverts + [Text(work.text)]),
    "fix: back to how it was (#11)\n\n* it was slow\n* it leaked\n\n{reverts.join("\n\n")}",
  )
  expect rows(trunk.push(message).log) == rows(apart.log)
}

test "the page still asks about a squashed fix that reverts more than the log has" with test_tabs {
  commits: List<Text> = [
    "escape the name",
    revert_at(1, subject: cache),
    revert_at(900, subject: "Add a timeout"),
  ]
  expect questions(open_with(Trunk {}.push(cache).push(squashed(xss, commits)).log)) == [xss]
}
