import ./choices { Choices }
import ./log_helpers { list_of }
import ./sample
import ./stage_helpers { Stages }

test "each message has its entry or its reason" {
  log = list_of([
    "feat: tags (#1)", "fix: colors (#1)", "1111111 feat: themes (#2)", "fix: theme (#2)",
    `Revert "feat: themes (#2)"`, "ci: cache", "ci: cache", "feat: beta (#3)", "fix: it (#3)",
  ])
  Stages { groups, distilled, .. } = Stages(log, Choices { muted: "beta" })
  expect List.filled_by(
    9,
    at => "{of(distilled.fates[at], at).label}. {explain(groups, distilled, at)}",
  )
    == [
      "Announced. New features › Tags",
      "Folded. New features › Tags",
      "Canceled. Reverted by line 5",
      "Canceled. Follows up 1111111, which was reverted",
      "Canceled. Reverts 1111111",
      "Hidden. Routine: Build and CI",
      "Canceled. Repeats line 4",
      "Hidden. Muted by “beta”",
      "Hidden. Muted by “beta”, along with line 2",
    ]
}

test "the sample's messages are all counted" {
  for (log, counts) in [(Text(sample.log), [5, 6, 8, 9]), (sample.longer_log, [7, 8, 9, 10])] {
    distilled = Stages(log).distilled
    expect Outcome.all.map(outcome => count(distilled, outcome)) == counts
  }
}

test "a revert that was undone says so" {
  Stages { groups, distilled, .. } = Stages(list_of(["Tags", `Revert "Tags"`, `Reapply "Tags"`]))
  expect [1, 2].map(at => explain(groups, distilled, at))
    == ["Reverted by line 1", "Undoes the revert in line 2"]
}
