import ./log_helpers { commit }
import ./reading

fn ordered(log: Str) -> List<Text> { oldest_first(reading.read(log)).map(message => message.text) }

expect ordered("").is_empty()
expect ordered("Third\nSecond\nFirst") == ["First", "Second", "Third"]

test "dates tell which way a log runs" {
  (early, late) = (commit("1111111", "First", day: 9), commit("2222222", "Second", day: 10))
  expect ordered(early + late) == ["First", "Second"]
    and ordered(late + early) == ["First", "Second"]
}

test "so do reverts" {
  expect ordered("Add tags\nFix it\nRevert \"Add tags\"")
    == ["Add tags", "Fix it", `Revert "Add tags"`]
}

test "a revert in a piece that was pasted out of order still follows its change" {
  log = "Revert \"A\"\nA\nB\nReapply \"B\"\nRevert \"B\""
  found = ordered(log)
  for (before, after) in [("A", `Revert "A"`), ("B", `Revert "B"`), (`Revert "B"`, `Reapply "B"`)] {
    expect (found.find(before) else 9) < (found.find(after) else 0)
  }
}

test "a revert isn't moved past later work by a second copy of its change" {
  log = "1111111 Add tags\n3333333 Fix it\n2222222 Revert 1111111\n1111111 Add tags"
  expect ordered(log) == ["Add tags", "Revert 1111111", "Fix it", "Add tags"]
}

test "a second try stays after the revert of a change from an earlier release" {
  log = commit("2222222", "Add tags", day: 9)
    + commit("1111111", "Revert \"Add tags\"\n\nThis reverts commit 9999999.", day: 8)
  expect ordered(log) == [`Revert "Add tags"`, "Add tags"]
}

test "reverts that name each other in a ring are still put in an order" {
  log = commit("1111111", "A\n\nThis reverts commit 2222222.")
    + commit("2222222", "B\n\nThis reverts commit 1111111.")
  expect ordered(log).size == 2
}
