import ./log_helpers { Host, request, undated, without_parents }
import ./outcomes
import ./stage_helpers { Stages, no_entries, rows }

fn breaking_rows(log: Str) -> List<Text> {
  ["Breaking changes", ..] = rows(log) else return []
  rest = rows(log)[1..]
  rest[..rest.find_where(row => not row.trim().starts_with("- ")) else rest.size]
}

fn one_commit(title: Str, subject: Str = "Rename it") -> Text {
  request("2222222 0000000 1111111", 20, title) + undated("1111111 0000000", subject)
}

fn two_commits(title: Str, first: Str, second: Str) -> Text {
  request("3333333 0000000 2222222", 20, title)
    + undated("2222222 1111111", second)
    + undated("1111111 0000000", first)
}

fn revert_of(ids: Str, hash: Str) -> Text {
  undated(ids, "Revert it\n\nThis reverts commit {hash}.")
}

test "a breaking title reads just as it does with --first-parent" {
  title = each(
    "feat!: drop v1",
    "fix(api)!: drop v1 (#7)",
    "SHOP-7 chore!: drop v1",
    "[breaking] Drop v1",
    "Drop v1 (breaking)",
    "BREAKING: drop v1",
    "BREAKING CHANGE: drop v1",
    "💥 Drop v1",
    ":boom: Drop v1",
    "Drop v1\n\nCloses #7\nBREAKING CHANGE: Use v2.",
    "revert!: add v1",
  )
  expected = breaking_rows(request("2222222 0000000 1111111", 20, title))
  expect expected[0].contains("#20)") or expected[0].contains("#20, ")
  expect breaking_rows(one_commit(title)) == expected
}

test "a title in quotes is breaking if the mark is its own, or it brings a breaking change back" {
  expect breaking_rows(one_commit(`Revert "Add v1" [breaking]`)) == ["- Reverted: Add v1 (#20)"]
  expect breaking_rows(one_commit(`Reland "feat!: drop v1"`)) == ["- Drop v1 (#20)"]
}

test "a title that looks like a footer is still only a title" {
  log = one_commit("BREAKING CHANGE: drop v1", subject: "feat!: use v2")
  expect breaking_rows(without_parents(log)) == ["- Use v2"]
}

test "a footer keeps its line beside a breaking commit" {
  log = one_commit("Drop v1\n\nBREAKING CHANGE: Move.", subject: "feat!: use v2")
  title: List<Text> = ["- Drop v1 (#20)", "  - **To upgrade:** Move."]
  expect breaking_rows(log) == title + ["  - **Breaking:** Use v2"]
  expect breaking_rows(without_parents(log)) == ["- Use v2"] + title
}

test "a commit that's reverted can't speak for its request" {
  log = revert_of("4444444 3333333", "1111111")
    + two_commits("feat!: drop v1", "feat!: use v2", "Rename it")
  expect rows(log) == ["Breaking changes", "- Drop v1 (#20)", "Other changes", "- Rename it"]
}

test "a request inside another speaks for both" {
  log = request("3333333 0000000 2222222", 21, "feat!: version two") + one_commit("feat!: drop v1")
  expect breaking_rows(log) == ["- Drop v1 (#20)"]
}

test "an unfolded request's commits keep their entries, and a later fix folds into its own" {
  expect rows(without_parents(one_commit("feat!: drop v1", subject: "feat: add v2 (#20)")))
    == ["Breaking changes", "- Drop v1 (#20)", "New features", "- Add v2 (#20)"]
  mended = undated("3333333 2222222", "fix: a slip (#20)") + one_commit("feat!: drop v1")
  expect rows(without_parents(mended))
    == ["Breaking changes", "- Drop v1 (#20)", "Other changes", "- Rename it"]
}

test "a request whose branch reverts its own work has nothing to announce" {
  log = two_commits("feat!: drop v1", "Use v2", `Revert "Use v2"`)
  Stages { groups, distilled, .. } = Stages(log)
  expect rows(log) == no_entries
  expect outcomes.explain(groups, distilled, 2) == "All that it brought in was reverted"
}

test "a commit that only reads like a merge is work that's left" {
  subject = each("Merge tag clouds into the sidebar", `Revert "Merge pull request #3 from bo/v1"`)
  log = revert_of("4444444 3333333", "2222222") + two_commits("feat!: drop v1", subject, "Tidy")
  expect breaking_rows(log) == ["- Drop v1 (#20)"]
}

test "without --parents, a title stays unless the log shows that no work is left" {
  log = revert_of("4444444 3333333", "2222222") + two_commits("feat!: drop v1", "Use v2", "Tidy")
  expect breaking_rows(without_parents(log)) == ["- Drop v1 (#20)"]
}

test "the merge of a revert is routine, whatever its title quotes" {
  expect breaking_rows(one_commit(`Revert "feat!: drop v1"`, subject: "Revert 9999999")).is_empty()
  log = request("4444444 2222222 3333333", 21, "revert!: add v1")
    + undated("3333333 2222222", `Revert "Add v1"`)
    + one_commit("Add v1")
  expect rows(log) == no_entries
}

// "Add v1" is on the trunk, and the request reverts it and does something else too.
fn revert_and_more(title: Str, change: Str = "Add v1") -> Text {
  request("4444444 1111111 3333333", 21, title)
    + undated("3333333 2222222", "Rename it")
    + undated("2222222 1111111", "Revert \"{change}\"")
    + undated("1111111 0000000", change)
}

test "a request's own mark is announced if it does more than revert" {
  expect rows(revert_and_more(each("revert!: add v1", `Revert "Add v1" [breaking]`)))
    == ["Breaking changes", "- Reverted: Add v1 (#21)", "Other changes", "- Rename it"]
}

test "a request that reverts a breaking change isn't breaking, even if it does more" {
  title = each(`Revert "feat!: add v1"`, "revert: feat!: add v1", "Revert feat(api)!: add v1")
  expect rows(revert_and_more(title, change: "feat!: add v1")) == ["Other changes", "- Rename it"]
}

test "a quoted mark isn't lost to a revert of something else" {
  expect breaking_rows(revert_and_more(`Reland "feat!: drop v0"`)) == ["- Drop v0 (#21)"]
}

test "a change that's brought back by hash speaks for the title that quotes it" {
  log = request("5555555 2222222 4444444", 22, `Reland "feat!: drop v1"`)
    + undated("4444444 3333333", "Rename it")
    + revert_of("3333333 2222222", "2222222")
    + revert_of("2222222 1111111", "1111111")
    + undated("1111111 0000000", "feat!: drop v1")
  expect breaking_rows(log) == ["- Drop v1"]
}

test "a breaking request that comes back is announced once" {
  (off, on) = (`Revert "feat!: drop v1"`, `Revert "Revert "feat!: drop v1""`)
  log = request("6666666 4444444 5555555", 22, on)
    + undated("5555555 4444444", on)
    + request("4444444 2222222 3333333", 21, off)
    + undated("3333333 2222222", off)
    + one_commit("feat!: drop v1")
  expect rows(log) == ["Breaking changes", "- Drop v1 (#20)"]
}

test "a commit that brings a breaking change back speaks for its request" {
  log = request("5555555 3333333 4444444", 22, "feat!: drop v1 after all")
    + undated("4444444 3333333", `Reapply "feat!: drop v1"`)
    + undated("3333333 2222222", `Revert "feat!: drop v1"`)
    + one_commit("feat!: drop v1")
  expect breaking_rows(log) == ["- Drop v1 (#20)"]
}

test "a log with no bodies has no titles" {
  log = "2222222 0000000 1111111 Merge pull request #20 from ada/v2\n1111111 0000000 Rename it"
  expect rows(log) == ["Other changes", "- Rename it"]
}

type Reference = title | numbered_title | merge_subject | number | hash

test "a request is announced until it's reverted, however the revert names it" (
  host: Host,
  reference: Reference,
  is_first_parent: Bool,
) {
  (title, number) = ("feat!: drop v1", "{host.sign}20")
  log = request("2222222 0000000 1111111", 20, title, host: host)
    + if is_first_parent { "" } else { undated("1111111 0000000", "Rename it") }
  mended = undated("3333333 2222222", each("fix: a slip ({number})", "fix({number}): a slip")) + log
  expect breaking_rows(log) == ["- Drop v1 ({number})"] and rows(mended) == rows(log)

  revert = match reference {
    :title => "Revert \"{title}\""
    :numbered_title => "Revert \"{title} ({number})\""
    :merge_subject => "Revert \"{host.merge_message(20, title).lines()[0]}\""
    :number => "Revert {if host == :gitlab { "MR" } else { "PR" }} {number}"
    :hash => "Back out\n\nThis reverts commit 2222222."
  }

  expect rows(undated("3333333 2222222", revert) + log) == no_entries
}

test "any host's merge is routine if it has no title" (host: Host) {
  branch = each("config", "SHOP-12", "fix/xss")
  message = host.merge_message(20, "").replace("config", branch)
  expect rows(undated("2222222 0000000 1111111", message)) == no_entries
}
