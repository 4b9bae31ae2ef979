import ./helpers { Trunk, revert_at, rows, with_split }

test "a chore that's split off is announced, even if it's muted, with only its own numbers" {
  log = Trunk {}.merge(10, "feat: tags\n\nCloses #7", ["docs: tags (#8)", "Tune them"]).log
  choices = with_split(Choices { muted: "docs" }, log, "docs: tags (#8)")
  expect rows(log, choices: choices)
    == ["New features", "- Tags (#10, #7)", "Maintenance", "- Tags (#8)"]
}

test "a split leaves other commits with that subject alone, and outlasts a rebase" {
  trunk = Trunk {}.merge(11, "fix: a", ["Address review"]).merge(12, "fix: b", ["Address review"])
  expect rows(trunk.log, choices: with_split(Choices {}, trunk.log, "Address review"))
    == ["Fixes", "- A (#11)", "- B (#12)", "Other changes", "- Address review"]

  log = Trunk {}.merge(11, "fix: a", ["Tune it"]).log
  expect rows(log.replace("100000", "200000"), choices: with_split(Choices {}, log, "Tune it"))
    == ["Fixes", "- A (#11)", "Other changes", "- Tune it"]
}

test "a request that's split off takes its commits, and is routine again if it's unfolded" {
  trunk = Trunk {}.push("feat: tags (#1)")
    .merge(10, "fix: colors (#1)", ["feat: palette (#1)", "fix: contrast"])
  choices = with_split(Choices {}, trunk.log, "fix: colors (#1) (#10)")
  expect rows(trunk.log, choices: choices)
    == ["New features", "- Tags (#1)", "Fixes", "- Colors (#1, #10)", "  - Palette"]
  expect rows(trunk.push(revert_at(2)).log, choices: choices)
    == ["New features", "- Tags (#1)", "Fixes", "- Contrast"]
}

test "a breaking title stays breaking when its breaking commit is split off" {
  log = Trunk {}.merge(20, "feat!: drop v1", ["feat!: use v2", "Tidy"]).log
  expect rows(log, choices: with_split(Choices { muted: "v1" }, log, "feat!: use v2"))
    == ["Breaking changes", "- Use v2", "- Drop v1 (#20)"]
}

test "what's split off is no follow-up for its issue, but a fixup of reverted work stays out" {
  trunk = Trunk {}.push("feat: sync (#1)").push("fix: crash (#1)").push("fixup! feat: sync (#1)")
  choices = with_split(
    with_split(Choices {}, trunk.log, "fix: crash (#1)"),
    trunk.log,
    "fixup! feat: sync (#1)",
  )
  expect rows(trunk.push(revert_at(1)).log, choices: choices) == ["Fixes", "- Crash (#1)"]
}
