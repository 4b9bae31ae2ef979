import ./log_helpers { Host, commit }
import ./reading

// What the log's first message names.
fn named(log: Str) -> (Clue, List<Int>)? {
  all = reading.read(log)
  found = try named_by(all, Graph(all), 0)
  (found.clue, found.positions)
}

test "a hash tells apart two changes with one subject" {
  log = commit("3333333", "Revert \"Add tags\"\n\nThis reverts commit 1111111abc.")
    + "2222222 Add tags\n1111111 Add tags"
  expect named(log) == some((:hash, [2]))
}

test "the subject is used if a rebase has changed the hash" {
  log = commit("3333333", "Revert \"Add tags\"\n\nThis reverts commit 9999999.")
    + "1111111 Add tags"
  expect named(log) == some((:subject, [1]))
}

test "a prefix and a number may be left out, but mustn't differ" {
  changes = "feat: add tags (#1)\ndocs: add tags (#2)\nfeat: add tags (#3)"
  expect named("revert: Add tags.\n{changes}") == some((:subject, [1, 2, 3]))
  expect named("Revert \"feat: add tags\" (#9)\n{changes}") == some((:subject, [1, 3]))
  expect named("Revert \"feat: add tags (#3)\" (#9)\n{changes}") == some((:subject, [3]))
}

test "a revert written by hand can name a topic or a number" {
  changes = "Add dark mode (#1)\nFix dark mode\nAdd dark mode icons (#1)"
  expect named("Revert the dark mode\n{changes}") == some((:topic, [1, 2]))
  expect named("Revert PR #1\n{changes}") == some((:number, [1, 3]))
  expect named("Revert the slow part of #1\n{changes}") is none
}

expect named("Revert \"Add search\"\nAdd search filters") is none
expect named("Revert \"Fix #1\"\nFix #2") is none
expect named("Revert \"fixup! Add tags\"\nAdd tags\nfixup! Add tags") == some((:subject, [2]))
expect named("Add tags\nAdd tags") is none
expect named("Revert dark mode (#13)\nDark mode (#12)") == some((:topic, [1]))

test "a later request is only named if she has paired it with the revert" {
  log = commit("1111111 0000000", `Revert "Tags"`, day: none)
    + commit("2222222 1111111", "Add labels", day: none)
    + commit("3333333 1111111 2222222", Host.github.merge_message(9, "Tags"), day: none)
  expect named(log) is none

  var all = reading.read(log)
  all[0].paired_lines = [all[2].line]
  expect named_by(all, Graph(all), 0) == Named { clue: :paired, positions: [2] }
}
