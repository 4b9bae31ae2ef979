import ./log_helpers { list_of }
import ./stage_helpers { Stages, with_edit }

fn suggested(lines: [Str], choices: Choices = Choices {}) -> (Bump, Int) {
  suggestion = Stages(list_of(lines), choices).suggestion
  (suggestion.bump, suggestion.count)
}

expect suggested([]) == (:nothing, 0)
expect suggested(["docs: guide"]) == (:nothing, 1)
expect suggested(["fix: b", "docs: guide", "perf: c"]) == (:patch, 2)
expect suggested(["fix: b", "feat: c (#1)", "fix: d (#1)"]) == (:minor, 1)
expect suggested(["feat: b", "chore!: c", "feat: d"]) == (:major, 1)
expect suggested(["feat!: b (#1)", "fix: c (#1)", `Revert "feat!: b (#1)"`]) == (:nothing, 0)
expect suggested(["feat!: b (#1)", "fix!: c (#1)", "fix: d (#1)"]) == (:major, 2)
expect suggested([`Revert "feat: shipped before"`]) == (:minor, 1)

test "a filter doesn't change the bump, but a new heading does" {
  expect suggested(["feat: beta"], Choices { muted: "beta" }) == (:minor, 1)
  expect suggested(["feat: b"], with_edit(Choices {}, "feat: b", Edit { heading: :fixes }))
    == (:patch, 1)
  expect suggested(["fix: b"], with_edit(Choices {}, "fix: b", Edit { heading: :breaking }))
    == (:major, 1)
}

test "a group counts as the largest of its messages, unless she moves it" {
  lines: List<Str> = ["fix: a (#1)", "fix: b (#1)"]
  raised = with_edit(Choices {}, lines[1], Edit { heading: :features })
  expect suggested(lines, raised) == (:minor, 1)
  expect suggested(lines, with_edit(raised, lines[0], Edit { heading: :other })) == (:patch, 1)
}

test "the next version" {
  cases: List<(Text, Bump, Text?)> = [
    ("1.4.2", :major, "2.0.0"), (" V1.4.2 ", :minor, "v1.5.0"), ("1.4.9", :patch, "1.4.10"),
    ("1.4", :patch, "1.4.1"), ("1.4.2", :nothing, none), ("0.4.2", :major, "0.5.0"),
    ("2.0.0-rc.1", :major, "2.0.0"), ("2.1.0-rc.1", :major, "3.0.0"),
    ("2.1.1-rc.1", :minor, "2.2.0"), ("1.4.2+build-7", :patch, "1.4.3"), ("", :patch, none),
    ("1.x", :patch, none), ("1.2.3.4", :patch, none),
  ]
  for (last, bump, next) in cases { expect (last, next_after(last, bump)) == (last, next) }
}

fn next_after(last: Str, bump: Bump) -> Text? { (try read(last)).after(bump) }
