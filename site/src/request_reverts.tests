// How a revert names a request, and what goes with it. GitLab's reverts by number are in
// numbered_reverts.tests.
import test_tabs { css, role }

import ./log_helpers { Host, Trunk, revert_at, without_parents }
import ./page_helpers {
  bump, no_bump, open_with, questions, reasons, replace_log, rewrite, sentences, under,
}
import ./stage_helpers { no_entries, rows }

fn dark_mode(title: Str = "Dark mode") -> Trunk {
  Trunk {}.push("fix: crash on save")
    .merge(10, title, ["feat: add a theme picker", "feat: add dark colors"])
}

fn dark_mode_reverted(title: Str = "Dark mode", body: Str = "") -> Trunk {
  dark_mode(title).merge(11, "Revert \"{title}\"", ["Revert \"{title}\"\n\n{body}"])
}

test "a revert that quotes a request's title cancels the whole request" with test_tabs {
  tab = open_with(dark_mode_reverted(each("Dark mode", "feat: add a theme picker")).log)
  expect sentences(tab) == ["Crash on save"] and under(tab, "fixes") == ["Crash on save"]
  expect bump(tab) == "Patch for 1 fix or small change" and questions(tab).is_empty()
  expect reasons(tab) == [
    "Routine: Merges",
    "Reverts 1000004, 1000003, 1000002",
    "Reverted by 1000005",
    "Reverted by 1000005",
    "Reverted by 1000005",
    "Fixes › Crash on save",
  ]
}

test "a hash still reverts one of a request's commits alone" with test_tabs {
  tab = open_with(
    dark_mode_reverted("feat: add a theme picker", "This reverts commit 1000002.").log
  )
  expect sentences(tab) == ["Add dark colors", "Crash on save"]
  expect under(tab, "features") == ["Add dark colors"] and bump(tab).starts_with("Minor")
}

test "reverting the revert brings the request back, with her wording" with test_tabs {
  tab = open_with(dark_mode().log)
  rewrite(tab, "Add dark colors", "Easier on the eyes")
  replace_log(tab, dark_mode_reverted().log)
  expect sentences(tab) == ["Crash on save"]

  again = `Revert "Revert "Dark mode""`
  replace_log(tab, dark_mode_reverted().merge(12, again, [again]).log)
  expect under(tab, "features") == ["Dark mode #10", "Add a theme picker", "Easier on the eyes"]
  expect under(tab, "fixes") == ["Crash on save"] and sentences(tab).size == 4
  expect bump(tab).starts_with("Minor") and questions(tab).is_empty()
}

test "without --parents, it cancels what it can of a request, and warns" with test_tabs {
  tab = open_with(without_parents(dark_mode_reverted().log))
  expect sentences(tab) == ["Add a theme picker", "Crash on save"]
  expect tab.has_text(css(".doubts"), "Paste git log --parents to cancel the rest.")

  replace_log(tab, without_parents(dark_mode_reverted("feat: add a theme picker").log))
  expect sentences(tab) == ["Crash on save"]
  expect tab.has_text(css(".doubts"), "Paste git log --parents to cancel the rest.")
}

test "any host's request can be reverted by its title, with or without --first-parent"
    with test_tabs {
  host = each(Host.gitlab, Host.bitbucket)
  alone = Trunk {}.merge(10, "feat: dark mode", [], host: host)
  tab = open_with(alone.log)
  expect under(tab, "features") == ["Dark mode {host.sign}10"] and bump(tab).starts_with("Minor")

  commits: List<Str> = ["feat: add a theme picker", "feat: add dark colors"]
  trunk = each(alone, Trunk {}.merge(10, "feat: dark mode", commits, host: host))
  replace_log(tab, trunk.push(`Revert "feat: dark mode"`).log)
  expect sentences(tab).is_empty() and questions(tab).is_empty()
  expect bump(tab) == no_bump
}

test "a fix between a request's merge and its revert follows up reverted work" with test_tabs {
  (fix, revert) = ("fix: dark contrast (#10)", `Revert "Dark mode"`)
  merged = Trunk {}.merge(10, "Dark mode", ["feat: add a theme picker", "feat: add dark colors"])
  tab = open_with(merged.push(revert).push(fix).log)
  expect under(tab, "fixes") == ["Dark contrast #10"] and sentences(tab).size == 1

  replace_log(tab, merged.push(fix).push(revert).log)
  expect sentences(tab).is_empty() and bump(tab) == no_bump
  expect reasons(tab)[1] == "Follows up 1000003, which was reverted"
}

test "a request can be found by its title, to pair a revert with it" with test_tabs {
  tab = open_with(
    Trunk {}.merge(10, "feat: dark mode", ["feat: add dark colors", "fix: menu flicker"])
      .push("Revert that color thing").log
  )
  tab.click("Choose what it reverts")
  tab.type("Search the changes", "dark mode")
  expect tab.texts(role(:option)) == ["feat: dark mode (#10) · 1000003"]
  tab.press("enter")
  expect sentences(tab).is_empty()
}

test "the trace says why a request whose commit is reverted is left out" with test_tabs {
  (title, reason) = each(
    ("feat!: drop v1", "All that it brought in was reverted"),
    ("feat: drop v1", "It has no work left to announce"),
  )
  host = each(Host.github, Host.gitea, Host.titled)
  trunk = Trunk {}.merge(10, title, ["Rename the file"], host: host)
  tab = open_with(trunk.push(revert_at(1, subject: "Rename the file")).log)
  expect sentences(tab).is_empty() and bump(tab) == no_bump and reasons(tab)[1] == reason
}

test "a revert of one request by its number leaves another" {
  trunk = Trunk {}
    .merge(10, "fix: crash", ["Check for none"], host: :titled)
    .merge(11, "fix: stall", ["Raise the timeout"], host: :titled)
  expect rows(trunk.push("Revert pull request #10").log) == ["Fixes", "- Stall (#11)"]
}

test "a merge isn't a new try at the reverted commit that it's named after" (host: Host) {
  change = "perf: cache pages\n\nCloses #1"
  trunk = Trunk {}.merge(10, change, [change], host: host).push("fix: stale pages (#1)")
  expect rows(trunk.push(revert_at(1, subject: "perf: cache pages")).log) == no_entries
}

type Reference = title | numbered_title | merge_subject | number | hash

test "a request is announced until it's reverted, however the revert names it" (
  host: Host,
  reference: Reference,
  is_first_parent: Bool,
) {
  (title, number) = ("feat!: drop v1", "{host.sign}20")
  commits: List<Str> = if is_first_parent { [] } else { ["Rename it"] }
  trunk = Trunk {}.merge(20, title, commits, host: host)
  mended = trunk.push(each("fix: a slip ({number})", "fix({number}): a slip"))
  expect rows(trunk.log) == ["Breaking changes", "- Drop v1 ({number})"]
  expect rows(mended.log) == rows(trunk.log)

  revert = match reference {
    :title => "Revert \"{title}\""
    :numbered_title => "Revert \"{title} ({number})\""
    :merge_subject => "Revert \"{host.merge_message(20, title).lines()[0]}\""
    :number => "Revert {if host == :gitlab { "MR" } else { "PR" }} {number}"
    :hash => "Back out\n\nThis reverts commit 1000002."
  }

  expect rows(trunk.push(revert).log) == no_entries
}
