import ./doubts
import ./log_helpers { commit }
import ./stage_helpers { history_of }

type Count = Int where 0 <= it <= 3

// With hashes, even changes that have one subject can be told apart.
test "whichever change she chooses for a revert by topic or number, just the others survive" (
  more: Count,
  choice: Count,
  has_dates: Bool,
  has_hashes: Bool,
  are_alike: Bool,
  is_newest_first: Bool,
) {
  verbs: List<Str> = ["feat: add", "feat!: drop", "fix: mend", "Tune"]
  subjects = List.filled_by(
    more + 1,
    at => "{verbs[if are_alike and has_hashes { 0 } else { at }]} sync (#12)",
  ) + [Text(each("Revert #12", "Revert sync"))]
  var parts = List.filled_by(subjects.size, at => match (has_hashes, has_dates) {
    (true, true) => commit("{1_000_000 + at}", subjects[at], day: at + 1)
    (true, false) => "{1_000_000 + at} {subjects[at]}\n"
    else => "{subjects[at]}\n"
  })

  if is_newest_first { parts.reverse() }
  log = parts.join("")
  (history, revert, chosen) = (history_of(log), more + 1, choice % (more + 1))
  expect doubts.find(history, Choices {}).map(doubt => doubt.at) == [revert]
  expect candidates(history, revert, "").sorted() == List.filled_by(revert, at => at)

  var choices = Choices {}
  pair(edit choices, history.messages[revert], anchor_for(history, revert, chosen))
  answered = history_of(log, choices)
  expect doubts.find(answered, choices).is_empty()
  for at in 0..revert { expect answered.survives_reverts(at) == (at != chosen) }
}
