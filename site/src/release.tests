import ./log_helpers { commit, list_of }
import ./stage_helpers { Stages, with_edit }

fn notes(lines: [Str], choices: Choices = Choices {}) -> List<Text> {
  Stages(list_of(lines), choices).distilled.entries
    .map(entry => "{entry.heading.name}: {entry.lines.map(line => line.text).join(" / ")}")
}

test "each message gets its own fate" {
  lines: List<Str> = [
    "feat: tags (#1)", "fix: tag colors (#1)", "feat: themes (#2)", "fix: theme (#2)",
    `Revert "feat: themes (#2)"`, "ci: cache", "ci: cache", "feat: beta sync", "fix: crash",
  ]
  choices = with_edit(Choices { muted: "beta" }, "fix: crash", Edit { visibility: :hidden })
  expect Stages(list_of(lines), choices).distilled.fates == [
    :announced(0), :announced(0), :omitted(:reverted(4)), :omitted(:stranded(2)),
    :omitted(:reversal), :omitted(:chore(:build)), :omitted(:repeats(5)),
    :omitted(:muted("beta")), :omitted(:hidden),
  ]
}

test "fixes fold away, but a second feature or a breaking change keeps a line" {
  expect notes(["feat: tags (#1)", "fix: colors (#1)", "feat: icons (#1)"])
    == ["features: Tags / Icons"]
  expect notes(["feat: tags (#1)", "chore!: no labels (#1)"]) == ["breaking: Tags / No labels"]
}

test "a chore shows if its kind is shown, or if she has worked on it" {
  expect notes(["ci: cache", "docs: guide"], Choices { shown_chores: [:docs] })
    == ["maintenance: Guide"]
  expect notes(["ci: cache"], with_edit(Choices {}, "ci: cache", Edit { wording: "Fast" }))
    == ["maintenance: Fast"]
  expect notes(["ci: cache"], with_edit(Choices {}, "ci: cache", Edit { heading: :fixes }))
    == ["fixes: Cache"]
}

test "the revert of an earlier release's merge is a removal, and not a routine merge" {
  expect notes([`Revert "Merge branch 'themes'"`]) == ["removed: Reverted: Merge branch 'themes'"]
  expect notes(["Merge branch 'themes'", `Revert "Merge branch 'themes'"`]).is_empty()
}

test "a security fix isn't routine for being in a dependency" {
  expect notes(["security(deps): update openssl"]) == ["security: deps: Update openssl"]
}

test "no filter hides a breaking change, and it can't be moved" {
  line = "chore!: drop Node 18"
  choices =
    with_edit(Choices { muted: "node" }, line, Edit { visibility: :hidden, heading: :other })
  expect notes([line], choices) == ["breaking: Drop Node 18"]
  expect notes([line, `Revert "chore!: drop Node 18"`], choices).is_empty()
}

test "her wording stays when its entry gets a new lead, and waits while it's reverted" {
  choices =
    with_edit(Choices {}, "fix: colors (#1)", Edit { wording: "True colors", visibility: :shown })
  expect notes(["feat: tags (#1)", "fix: colors (#1)"], choices) == ["features: Tags / True colors"]
  reverted: List<Str> = ["fix: colors (#1)", `Revert "fix: colors (#1)"`]
  expect notes(reverted, choices).is_empty()
  expect notes(reverted + [`Reapply "fix: colors (#1)"`], choices) == ["fixes: True colors"]
}

test "a muted word takes a line out of an entry, unless it's breaking" {
  lines: List<Str> = ["feat: tags (#1)", "feat: beta icons (#1)", "fix!: beta format (#1)"]
  expect notes(lines, Choices { muted: "beta" }) == ["breaking: Tags / Beta format"]
}

test "a breaking mark is seen behind a tag or an odd scope" {
  line = each(
    "chore(deps:dev)!: drop Node 18",
    "[skip ci] chore!: drop Node 18",
    "BREAKING-CHANGE: drop Node 18",
  )
  expect Stages(line, Choices { muted: "node" }).distilled.under(:breaking).size == 1
}

test "so is a footer that's written in Markdown" {
  footer = each("**BREAKING CHANGE:** Use v2.", "### BREAKING CHANGE: Use v2.", "- feat!: Use v2.")
  entries = Stages(commit("1111111", "chore: tidy\n\n{footer}")).distilled.under(:breaking)
  expect entries.map(entry => entry.lines[0].advice) == ["Use v2."]
}
