import ./choices { Edit }
import ./log_helpers { Trunk, revert_at, without_parents }
import ./stage_helpers { Stages, no_entries, rows, with_edit, with_fold, with_split }

test "a chore that's split off is announced, even if it's muted, with only its own numbers" {
  log = Trunk {}.merge(10, "feat: tags\n\nCloses #7", ["docs: tags (#8)", "Tune them"]).log
  choices = with_split(Choices { muted: "docs" }, log, "docs: tags (#8)")
  expect rows(log, choices: choices)
    == ["New features", "- Tags (#10, #7)", "Maintenance", "- Tags (#8)"]
}

test "a split leaves other commits with that subject alone, and outlasts a rebase" {
  trunk = Trunk {}.merge(11, "fix: a", ["Address review"]).merge(12, "fix: b", ["Address review"])
  expect rows(trunk.log, choices: with_split(Choices {}, trunk.log, "Address review"))
    == ["Fixes", "- A (#11)", "- B (#12)", "Other changes", "- Address review"]

  log = Trunk {}.merge(11, "fix: a", ["Tune it"]).log
  expect rows(log.replace("100000", "200000"), choices: with_split(Choices {}, log, "Tune it"))
    == ["Fixes", "- A (#11)", "Other changes", "- Tune it"]
}

test "a request that's split off takes its commits, and is routine again if it's unfolded" {
  trunk = Trunk {}.push("feat: tags (#1)")
    .merge(10, "fix: colors (#1)", ["feat: palette (#1)", "fix: contrast"])
  choices = with_split(Choices {}, trunk.log, "fix: colors (#1) (#10)")
  expect rows(trunk.log, choices: choices)
    == ["New features", "- Tags (#1)", "Fixes", "- Colors (#1, #10)", "  - Palette"]
  expect rows(trunk.push(revert_at(2)).log, choices: choices)
    == ["New features", "- Tags (#1)", "Fixes", "- Contrast"]
}

test "a breaking title stays breaking when its breaking commit is split off" {
  log = Trunk {}.merge(20, "feat!: drop v1", ["feat!: use v2", "Tidy"]).log
  expect rows(log, choices: with_split(Choices { muted: "v1" }, log, "feat!: use v2"))
    == ["Breaking changes", "- Use v2", "- Drop v1 (#20)"]
}

test "what's split off is no follow-up for its issue, but a fixup of reverted work stays out" {
  trunk = Trunk {}.push("feat: sync (#1)").push("fix: crash (#1)").push("fixup! feat: sync (#1)")
  choices = with_split(
    with_split(Choices {}, trunk.log, "fix: crash (#1)"),
    trunk.log,
    "fixup! feat: sync (#1)",
  )
  expect rows(trunk.push(revert_at(1)).log, choices: choices) == ["Fixes", "- Crash (#1)"]
}

test "a fold waits for the chosen entry, and takes along what a longer log groups with it" {
  (fix, feature) = ("fix: crash (#1)", "feat: autosave (#2)")
  choices = with_fold(Choices {}, "{feature}\n{fix}", feature, fix)
  expect rows(feature, choices: choices) == ["New features", "- Autosave (#2)"]
  expect rows("feat: interval (#2)\n{feature}\n{fix}", choices: choices)
    == ["Fixes", "- Crash (#1, #2)", "  - Autosave", "  - Interval"]
  expect rows("fix: both (#1, #2)\n{feature}\n{fix}", choices: choices)
    == ["Fixes", "- Crash (#1, #2)", "  - Autosave"]
}

test "a fold into a reverted change goes just as a shared issue would" {
  prefixes: List<Str> = ["feat: ", "feat!: ", "fix: ", "perf: ", "Remove "]
  (chosen, folded) = ("{prefixes[each(0..5)]}a", "{prefixes[each(0..5)]}b")
  order: List<Text> = each([chosen, folded], [folded, chosen])
  revert = revert_at(if order[0] == chosen { 1 } else { 2 })

  trunk = Trunk {}.push(order[0]).push(order[1])
  choices = with_fold(Choices {}, trunk.log, folded, chosen)
  shared = Trunk {}.push("{order[0]} (#1)").push("{order[1]} (#1)").push(revert)
  expect rows(trunk.push(revert).log, choices: choices)
    == rows(shared.log).map(row => Text(row.trim_suffix(" (#1)")))
}

test "it joins a new try at that change" {
  trunk = Trunk {}.push("feat: sync (#1)").push("fix: tags (#2)")
  choices = with_fold(Choices {}, trunk.log, "fix: tags (#2)", "feat: sync (#1)")
  title = each("Sync", "Sync again")
  expect rows(trunk.push(revert_at(1)).push("feat: {title} (#1)").log, choices: choices)
    == ["New features", "- {title} (#1, #2)"]
}

test "a fold into a request waits while it's unfolded, and follows it out if it's all reverted" {
  trunk = Trunk {}.merge(10, "Dark mode", ["feat: colors", "fix: menu"]).push("fix: contrast")
  choices = with_fold(Choices {}, trunk.log, "fix: contrast", "Dark mode (#10)")
  partly = trunk.push(revert_at(1))
  expect rows(partly.log, choices: choices) == ["Fixes", "- Menu", "- Contrast"]
  gone = each(partly.push(revert_at(2)), trunk.push(revert_at(3)))
  expect rows(gone.log, choices: choices) == no_entries
}

test "a request that's folded into a reverted change is a follow-up as a whole, or not at all" {
  for (prefix, expected) in [("fix", no_entries), ("feat", ["New features", "- Tags (#10)"])] {
    trunk = Trunk {}.push("feat: sync").merge(10, "{prefix}: tags", ["Tune them"])
    choices = with_fold(Choices {}, trunk.log, "{prefix}: tags (#10)", "feat: sync")
    expect rows(trunk.push(revert_at(1)).log, choices: choices) == expected
  }
}

test "a chore that she has brought back gives its number and no line, or leads without hiding" {
  (chore, fix) = ("docs: guide (#1)", "fix: crash (#2)")
  log = "{fix}\n{chore}"
  shown = with_edit(Choices {}, chore, Edit { visibility: :shown })
  expect rows(log, choices: with_fold(shown, log, chore, fix)) == ["Fixes", "- Crash (#2, #1)"]
  expect rows(log, choices: with_fold(Choices {}, log, fix, chore))
    == ["Maintenance", "- Guide (#1, #2)"]
}

test "a request that she has folded in can be split off again with its commits" {
  log = Trunk {}.push("fix: crash").merge(10, "Tags", ["feat: colors"]).log
  choices = with_split(with_fold(Choices {}, log, "Tags (#10)", "fix: crash"), log, "Tags (#10)")
  expect rows(log, choices: choices) == rows(log)
}

test "a commit that she folded while its request was unfolded stays where she put it" {
  trunk = Trunk {}.push("fix: a").push("fix: b").merge(10, "fix: c", ["fix: d (#4)", "fix: e"])
  moved = with_fold(Choices {}, without_parents(trunk.log), "fix: d (#4)", "fix: a")
  expect rows(trunk.log, choices: moved) == ["Fixes", "- A (#4)", "- B", "- C (#10)"]
  expect rows(trunk.log, choices: with_fold(moved, trunk.log, "fix: c (#10)", "fix: b"))
    == ["Fixes", "- A (#4)", "- B (#10)"]
}

test "a fix still counts toward the bump under a follow-up that she has brought back" {
  follow_up = "fix: stall (#1)"
  log = Trunk {}.push("feat: sync (#1)").push(follow_up).push(revert_at(1)).push("fix: crash").log
  shown = with_edit(Choices {}, follow_up, Edit { visibility: :shown })
  choices = with_fold(shown, log, "fix: crash", follow_up)
  expect rows(log, choices: choices) == ["Fixes", "- Stall (#1)"]
  expect Stages(log, choices).suggestion.bump == :patch
}

test "a bare merge that she has brought back takes a fold, whatever became of its commits" {
  log = Trunk {}.merge(10, "docs: guide", ["feat: tags"]).push("fix: a").push(revert_at(1)).log
  merge = "Merge pull request #10 from acme/config"
  choices = with_fold(Choices { shown_chores: [:merges] }, log, "fix: a", merge)
  expect rows(log, choices: choices)[..2] == ["Maintenance", "- {merge}"]
  expect Stages(log, choices).suggestion.bump == :patch
}

test "an entry that's left of a fold into reverted work can be folded again, whole" {
  trunk = Trunk {}.push("feat: sync (#1)").push("fix: stall (#1)").push("feat: tags").push("fix: a")
  first = with_fold(Choices {}, trunk.log, "feat: tags", "feat: sync (#1)")
  log = trunk.push(revert_at(1)).log
  expect rows(log, choices: first) == ["New features", "- Tags (#1)", "Fixes", "- A"]
  expect rows(log, choices: with_fold(first, log, "feat: tags", "fix: a"))
    == ["Fixes", "- A (#1)", "  - Tags"]
}
