import ./log_helpers { Host, Trunk, revert_at, without_parents }
import ./outcomes
import ./stage_helpers { Stages, no_entries, rows }

fn breaking_rows(log: Str) -> List<Text> {
  ["Breaking changes", ..] = rows(log) else return []
  rest = rows(log)[1..]
  rest[..rest.find_where(row => not row.trim().starts_with("- ")) else rest.size]
}

fn dropped_v1() -> Trunk { Trunk {}.merge(20, "feat!: drop v1", ["Rename it"]) }

test "a breaking title reads just as it does with --first-parent" {
  title = each(
    "feat!: drop v1",
    "fix(api)!: drop v1 (#7)",
    "SHOP-7 chore!: drop v1",
    "[breaking] Drop v1",
    "Drop v1 (breaking)",
    "BREAKING: drop v1",
    "BREAKING CHANGE: drop v1",
    "💥 Drop v1",
    ":boom: Drop v1",
    "Drop v1\n\nCloses #7\nBREAKING CHANGE: Use v2.",
    "revert!: add v1",
  )
  expected = breaking_rows(Trunk {}.merge(20, title, []).log)
  expect expected[0].contains("#20)") or expected[0].contains("#20, ")
  expect breaking_rows(Trunk {}.merge(20, title, ["Rename it"]).log) == expected
}

test "a title in quotes is breaking if the mark is its own, or it brings a breaking change back" {
  expect breaking_rows(Trunk {}.merge(20, `Revert "Add v1" [breaking]`, ["Rename it"]).log)
    == ["- Reverted: Add v1 (#20)"]
  expect breaking_rows(Trunk {}.merge(20, `Reland "feat!: drop v1"`, ["Rename it"]).log)
    == ["- Drop v1 (#20)"]
}

test "a title that looks like a footer is still only a title" {
  log = Trunk {}.merge(20, "BREAKING CHANGE: drop v1", ["feat!: use v2"]).log
  expect breaking_rows(without_parents(log)) == ["- Use v2"]
}

test "a footer keeps its line beside a breaking commit" {
  log = Trunk {}.merge(20, "Drop v1\n\nBREAKING CHANGE: Move.", ["feat!: use v2"]).log
  title: List<Text> = ["- Drop v1 (#20)", "  - **To upgrade:** Move."]
  expect breaking_rows(log) == title + ["  - **Breaking:** Use v2"]
  expect breaking_rows(without_parents(log)) == ["- Use v2"] + title
}

test "a commit that's reverted can't speak for its request" {
  log = Trunk {}.merge(20, "feat!: drop v1", ["feat!: use v2", "Rename it"]).push(revert_at(1)).log
  expect rows(log) == ["Breaking changes", "- Drop v1 (#20)", "Other changes", "- Rename it"]
}

test "a request inside another speaks for both" {
  log = Trunk {}.merge_branch(dropped_v1(), 21, "feat!: version two").log
  expect breaking_rows(log) == ["- Drop v1 (#20)"]
}

test "an unfolded request's commits keep their entries, and a later fix folds into its own" {
  expect rows(without_parents(Trunk {}.merge(20, "feat!: drop v1", ["feat: add v2 (#20)"]).log))
    == ["Breaking changes", "- Drop v1 (#20)", "New features", "- Add v2 (#20)"]
  mended = dropped_v1().push("fix: a slip (#20)").log
  expect rows(without_parents(mended))
    == ["Breaking changes", "- Drop v1 (#20)", "Other changes", "- Rename it"]
}

test "a request whose branch reverts its own work has nothing to announce" {
  log = Trunk {}.merge(20, "feat!: drop v1", ["Use v2", `Revert "Use v2"`]).log
  Stages { groups, distilled, .. } = Stages(log)
  expect rows(log) == no_entries
  expect outcomes.explain(groups, distilled, 2) == "All that it brought in was reverted"
}

test "a commit that only reads like a merge is work that's left" {
  subject = each("Merge tag clouds into the sidebar", `Revert "Merge pull request #3 from bo/v1"`)
  log = Trunk {}.merge(20, "feat!: drop v1", [subject, "Tidy"]).push(revert_at(2)).log
  expect breaking_rows(log) == ["- Drop v1 (#20)"]
}

test "without --parents, a title stays unless the log shows that no work is left" {
  log = Trunk {}.merge(20, "feat!: drop v1", ["Use v2", "Tidy"]).push(revert_at(2)).log
  expect breaking_rows(without_parents(log)) == ["- Drop v1 (#20)"]
}

test "the merge of a revert is routine, whatever its title quotes" {
  expect breaking_rows(Trunk {}.merge(20, `Revert "feat!: drop v1"`, ["Revert 9999999"]).log)
    .is_empty()
  log = Trunk {}
    .merge(20, "Add v1", ["Rename it"])
    .merge(21, "revert!: add v1", [`Revert "Add v1"`]).log
  expect rows(log) == no_entries
}

// "Add v1" is on the trunk, and the request reverts it and does something else too.
fn revert_and_more(title: Str, change: Str = "Add v1") -> Text {
  Trunk {}.push(change).merge(21, title, ["Revert \"{change}\"", "Rename it"]).log
}

test "a request's own mark is announced if it does more than revert" {
  expect rows(revert_and_more(each("revert!: add v1", `Revert "Add v1" [breaking]`)))
    == ["Breaking changes", "- Reverted: Add v1 (#21)", "Other changes", "- Rename it"]
}

test "a request that reverts a breaking change isn't breaking, even if it does more" {
  title = each(`Revert "feat!: add v1"`, "revert: feat!: add v1", "Revert feat(api)!: add v1")
  expect rows(revert_and_more(title, change: "feat!: add v1")) == ["Other changes", "- Rename it"]
}

test "a quoted mark isn't lost to a revert of something else" {
  expect breaking_rows(revert_and_more(`Reland "feat!: drop v0"`)) == ["- Drop v0 (#21)"]
}

test "a change that's brought back by hash speaks for the title that quotes it" {
  log = Trunk {}
    .push("feat!: drop v1")
    .push(revert_at(1))
    .merge(22, `Reland "feat!: drop v1"`, [revert_at(2), "Rename it"]).log
  expect breaking_rows(log) == ["- Drop v1"]
}

test "a breaking request that comes back is announced once" {
  (off, on) = (`Revert "feat!: drop v1"`, `Revert "Revert "feat!: drop v1""`)
  log = dropped_v1().merge(21, off, [off]).merge(22, on, [on]).log
  expect rows(log) == ["Breaking changes", "- Drop v1 (#20)"]
}

test "a commit that brings a breaking change back speaks for its request" {
  log = dropped_v1()
    .push(`Revert "feat!: drop v1"`)
    .merge(22, "feat!: drop v1 after all", [`Reapply "feat!: drop v1"`]).log
  expect breaking_rows(log) == ["- Drop v1 (#20)"]
}

test "a log with no bodies has no titles" {
  log = "2222222 0000000 1111111 Merge pull request #20 from ada/v2\n1111111 0000000 Rename it"
  expect rows(log) == ["Other changes", "- Rename it"]
}

type Reference = title | numbered_title | merge_subject | number | hash

test "a request is announced until it's reverted, however the revert names it" (
  host: Host,
  reference: Reference,
  is_first_parent: Bool,
) {
  (title, number) = ("feat!: drop v1", "{host.sign}20")
  commits: List<Str> = if is_first_parent { [] } else { ["Rename it"] }
  trunk = Trunk {}.merge(20, title, commits, host: host)
  mended = trunk.push(each("fix: a slip ({number})", "fix({number}): a slip"))
  expect breaking_rows(trunk.log) == ["- Drop v1 ({number})"]
  expect rows(mended.log) == rows(trunk.log)

  revert = match reference {
    :title => "Revert \"{title}\""
    :numbered_title => "Revert \"{title} ({number})\""
    :merge_subject => "Revert \"{host.merge_message(20, title).lines()[0]}\""
    :number => "Revert {if host == :gitlab { "MR" } else { "PR" }} {number}"
    :hash => "Back out\n\nThis reverts commit 1000002."
  }

  expect rows(trunk.push(revert).log) == no_entries
}

test "any host's merge is routine if it has no title" (host: Host) {
  branch = each("config", "SHOP-12", "fix/xss")
  expect rows(Trunk {}.merge(20, "", [], host: host, source: branch).log) == no_entries
}
