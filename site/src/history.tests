import ./log_helpers { Host, Trunk, commit, list_of, without_parents }
import ./reading
import ./stage_helpers { history_of }

fn survivors(log: Str) -> List<Text> {
  history = history_of(log)
  var found = List<Text>()
  for at, message in history.messages {
    if history.survives_reverts(at) { found.push("{message.hash} {message.title()}".trim()) }
  }

  found
}

expect survivors("").is_empty()
expect survivors("Revert \"Add tags\"\nFix it\nAdd tags") == ["Fix it"]
expect survivors("Revert \"Revert \"Add tags\"\"\nRevert \"Add tags\"\nAdd tags") == ["Add tags"]
expect survivors("Revert \"Add tags\"") == ["Reverted: Add tags"]
expect survivors("Reapply \"Add tags\"\nRevert \"Add tags\"").is_empty()

test "a change that's made again after its revert survives" {
  expect survivors("3333333 Add tags\n2222222 Revert \"Add tags\"\n1111111 Add tags")
    == ["3333333 Add tags"]
  expect survivors("Add tags\nRevert \"Add tags\"\nAdd tags") == ["Add tags"]
}

test "so does one that's made after a revert by topic or number" {
  revert = each("Revert dark mode", "Revert #12")
  expect survivors(
    "3333333 feat!: redo dark mode (#12)\n2222222 {revert}\n1111111 Add dark mode (#12)"
  ) == ["3333333 Redo dark mode"]
}

test "the revert of an earlier release's change leaves a breaking change that's dated later" {
  revert = each("Revert dark mode", `Revert "feat: add dark mode"`)
  log = commit("2222222", "feat!: add dark mode", day: 9) + commit("1111111", revert, day: 8)
  expect survivors(log).has("2222222 Add dark mode")
}

test "two changes with one subject take a revert each" {
  changes = "2222222 Tune it\n1111111 Tune it"
  expect survivors("3333333 Revert \"Tune it\"\n{changes}") == ["1111111 Tune it"]
  expect survivors("4444444 Revert \"Tune it\"\n3333333 Revert \"Tune it\"\n{changes}").is_empty()
}

test "a revert takes the change that it quotes, and not a later one that's much the same" {
  for (quoted, later) in [
    ("Add tags", "docs: add tags"),
    ("feat: add tags", "feat!: add tags"),
    ("Add tags (#1)", "Add tags"),
  ] {
    expect survivors("3333333 Revert \"{quoted}\"\n2222222 {later}\n1111111 {quoted}")
      == ["2222222 Add tags"]
  }
}

test "a subject names a change that has come back, and not an earlier reapply" {
  lines: List<Str> = [
    "1111111 Tags", `2222222 Revert "Tags"`, `3333333 Reapply "Tags"`, "4444444 Revert 1111111",
    "5555555 Tags", "6666666 Revert 5555555", "7777777 Revert 6666666", `8888888 Revert "Tags"`,
  ]
  expect survivors(list_of(lines)).is_empty()
}

test "a change that was reverted twice needs both reverts undone" {
  log = commit("4444444", "Bring it back\n\nThis reverts commit 2222222.")
    + commit("3333333", "Back out again\n\nThis reverts commit 1111111.")
    + commit("2222222", "Back out\n\nThis reverts commit 1111111.")
    + commit("1111111", "Add tags")
  expect survivors(log).is_empty()
  expect survivors(commit("5555555", "Revert 3333333") + log) == ["1111111 Add tags"]
}

test "a second copy of a reverted change doesn't bring it back" {
  (old_log, revert) = ("1111111 Add tags\n", "2222222 Revert \"Add tags\"\n")
  expect survivors(old_log + revert + old_log).is_empty()
  expect survivors(revert + old_log + revert + old_log).is_empty()
  expect survivors("Revert \"Add tags\"\nAdd tags\nAdd tags").is_empty()
}

test "lines that read alike aren't copies if their footers differ" {
  reverts = "Back out\nThis reverts commit 2222222.\nBack out\nThis reverts commit 1111111.\n"
  expect survivors(reverts + "2222222 Add themes\n1111111 Add tags").is_empty()
  expect survivors("fix: api\nBREAKING CHANGE: No v1.\nfix: api\nBREAKING CHANGE: No v2.").size == 2
}

test "a breaking change that reverts something on its way still survives" {
  log = commit("2222222", "refactor!: new cache\n\nThis reverts commit 1111111.")
    + commit("1111111", "Add a cache")
  expect survivors(log) == ["2222222 New cache"]
}

test "a change that comes back with a warning keeps the warning" {
  log = commit("3333333", "Reapply \"Add tags\"\n\nBREAKING CHANGE: no labels")
    + commit("2222222", "Revert \"Add tags\"")
  expect survivors(log + commit("1111111", "Add tags")) == ["1111111 Add tags", "3333333 Add tags"]
  expect survivors(log + commit("1111111", "feat!: add tags")) == ["1111111 Add tags"]
}

test "reverting a merge reverts its whole branch, and nothing else" {
  log = commit("6666666 5555555", "Revert \"Merge branch 'tags'\"\n\nThis reverts commit 5555555.")
    + commit("5555555 4444444 3333333", "Merge branch 'tags'")
    + commit("4444444 1111111", "Fix the trunk")
    + commit("3333333 2222222", "Color tags")
    + commit("2222222 1111111", "Add tags")
    + commit("1111111 0000000", "Add notes")
  expect survivors(log) == ["1111111 Add notes", "4444444 Fix the trunk"]
  all = reading.read(log)
  expect not Graph(all).may_have_brought_more(all, 1)
}

test "reverting a merge of several branches reverts them all" {
  log = "4444444 3333333 Revert 3333333\n3333333 0000000 1111111 2222222 Merge branches 'a' and 'b'"
  expect survivors("{log}\n2222222 0000000 Add themes\n1111111 0000000 Add tags").is_empty()
}

fn work(log: Str) -> List<Text> { survivors(log).filter(title => not title.contains("Merge")) }

test "a title that several changes have means the latest that's still free" {
  trunk = Trunk {}.push("Tune it")
    .merge(9, "Tune it", ["Add a cache"])
    .merge(9, "Tune it", ["Tune it", "Add an index"])
    .push(`Revert "Tune it"`)
  expect work(trunk.log) == ["1000001 Tune it", "1000002 Add a cache"]
  expect work(trunk.push(`Revert "Tune it"`).log) == ["1000001 Tune it"]
}

test "a revert on a request's own branch, or from before it, leaves the request alone" {
  expect work(Trunk {}.merge(9, "Tags", ["Tags", `Revert "Tags"`, "Add labels"]).log)
    == ["1000003 Add labels"]
  expect work(Trunk {}.push(`Revert "Tags"`).merge(9, "Tags", ["Tags"]).log)
    == ["1000001 Reverted: Tags", "1000002 Tags"]
}

test "a quote with a prefix that the title lacks is of the commit" {
  trunk = Trunk {}.merge(9, "Add tags", ["feat: add tags", "Add labels"])
  expect work(trunk.push(`Revert "feat: add tags"`).log) == ["1000002 Add labels"]
}

test "a reverted merge takes a commit that's in another piece of the log" {
  older = Trunk {}.push("Add tags").push("Color tags")
  body = each("", "This reverts commit 1000003.")
  newer =
    Trunk {}.merge_branch(Trunk { ..older, log: "" }, 9, "Tags").push("Revert \"Tags\"\n\n{body}")
  expect work(older.log + newer.log).is_empty()
}

test "a merged revert can be reverted in a log that's in pieces and has no parents" {
  older = Trunk {}.push("Tags")
  newer = Trunk { ..older, log: "" }.merge(9, `Revert "Tags"`, [`Revert "Tags"`])
    .push(`Revert "Revert "Tags""`)
  expect work(without_parents(older.log + newer.log)) == ["1000001 Tags"]
}

test "without parents, a reverted request doesn't take an earlier reapply with it" {
  trunk = Trunk {}
    .push("Tags")
    .push(`Revert "Tags"`)
    .push(`Reapply "Tags"`)
    .push("Fix it")
    .merge(9, "Tags", ["Add labels"])
    .push(`Revert "Tags"`)
  expect work(without_parents(trunk.log)) == ["1000001 Tags", "1000004 Fix it"]
}

test "a reverted request doesn't take the trunk's work that it had caught up with" {
  log = commit("7777777 6666666", `Revert "Tags"`, day: none)
    + commit("6666666 5555555 4444444", Host.github.merge_message(9, "Tags"), day: none)
    + commit("5555555 2222222", "Fix it", day: none)
    + commit("4444444 3333333 2222222", "Merge branch 'main' into tags", day: none)
    + commit("3333333 1111111", "Add tags", day: none)
    + commit("2222222 1111111", "feat!: drop v1", day: none)
    + commit("1111111 0000000", "Add notes", day: none)
  expect work(each(log, without_parents(log)))
    == ["1111111 Add notes", "2222222 Drop v1", "5555555 Fix it"]
}

test "parents count, even if the log was first pasted without them" {
  log = Trunk {}.merge(9, "Tags", ["Add tags", "Color tags"]).push(`Revert "Tags"`).log
  expect work("{without_parents(log)}\n{log}").is_empty()
  expect work(log + without_parents(log)).is_empty()
}

type Feature = tags | themes | sync
type Wording = nested | reapply | plain

// Each step turns a feature on or off, in any of the ways that git or a person would word it.
test "a feature survives just if it's on at the end" (
  steps: List<(Feature, Wording)>,
  has_hashes: Bool,
  is_newest_first: Bool,
) {
  var lines = List<Text>(), last = Map<Feature, Text>(), is_on = Map<Feature, Bool>()
  for at, (feature, wording) in steps {
    (change, was_on) = ("Add {feature.name}", is_on.get(feature) else false)
    subject = match (last.get(feature), wording) {
      (none, _) => change
      (some(previous), :nested) => "Revert \"{previous}\""
      _ if was_on => "Revert \"{change}\""
      (_, :reapply) => "Reapply \"{change}\""
      else => change
    }

    lines.push(if has_hashes { "{1_000_000 + at} {subject}" } else { subject })
    last[feature] = subject
    is_on[feature] = not was_on
  }

  if is_newest_first { lines.reverse() }
  found = survivors(lines.join("\n"))
  for feature in Feature.all {
    expected = if is_on.get(feature) == true { 1 } else { 0 }
    expect found.count(title => title.ends_with(feature.name)) == expected
  }

  expect not found.any(title => title.contains("Reverted"))
}

type Variant = Int where 0 <= it < 15

// The subjects have the same words, and differ in prefix, mark or issue.
fn variant_subject(variant: Variant) -> Text {
  prefixes: List<Str> = ["", "feat: ", "feat!: ", "feat(ui): ", "docs: "]
  "{prefixes[variant % 5]}add tags{if variant < 5 { "" } else { " (#{variant / 5})" }}"
}

// A variant is made the first time that it's drawn, and reverted the second.
test "of subjects that are much the same, just those that are quoted are reverted" (
  steps: List<Variant>,
  has_hashes: Bool,
  is_newest_first: Bool,
) {
  var lines = List<Text>(), shipped = List<Text>()
  for at, variant in steps {
    subject = variant_subject(variant)
    hash = if has_hashes { "{1_000_000 + at} " } else { "" }
    match steps[..at].count(earlier => earlier == variant) {
      0 => lines.push("{hash}{subject}")
      1 => lines.push("{hash}Revert \"{subject}\"")
      else => {}
    }

    if steps.count(other => other == variant) == 1 { shipped.push(subject) }
  }

  if is_newest_first { lines.reverse() }
  history = history_of(lines.join("\n"))
  left = List.filled_by(lines.size, at => at).filter(at => history.survives_reverts(at))
  expect left.map(at => history.messages[at].text).sorted() == shipped.sorted()
}
