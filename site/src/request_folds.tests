// When a request becomes one entry, and what that entry says.
import test_tabs { css, role }

import ./choices { Choices }
import ./log_helpers { Host, Trunk, commit, dark_mode_log, revert_at, without_parents }
import ./page_helpers {
  bump, no_bump, open_with, questions, reasons, replace_log, rewrite, sentences, under,
}
import ./stage_helpers { Stages, no_entries, rows }

test "any host's request is one entry, with its title and its numbers" (host: Host) {
  trunk = dark_mode_log(host: host)
  expect rows(trunk.log)
    == ["New features", "- Dark mode ({host.sign}10, #7)", "  - Add a theme picker"]
  expect Stages(trunk.log).suggestion.bump == :minor
  expect rows(without_parents(trunk.log)) == [
    "New features", "- Add a theme picker", "Fixes", "- Fix picker colors", "- Dark contrast (#7)",
    "Other changes", "- Address review",
  ]
}

test "identical subjects don't join requests, and one that brings in others isn't folded" {
  both = Trunk {}
    .merge(11, "fix: crash on save", ["fix: crash on save", "Address review"])
    .merge(12, "Speed up search", ["Index the table", "Address review"])
  trunk = each(both, Trunk {}.merge_branch(both, 13, "Develop"))
  expected: List<Text> = [
    "Improvements",
    "- Speed up search (#12)",
    "Fixes",
    "- Crash on save (#11)",
  ]
  expect rows(trunk.log) == expected and Stages(trunk.log).suggestion.bump == :patch
  expect rows(trunk.push("Address review").log) == expected + ["Other changes", "- Address review"]
}

test "a chore's title leaves a request unfolded, unless it's breaking" {
  commits: List<Str> = ["docs: fix links", "fix: crash on help"]
  expect rows(Trunk {}.merge(14, "docs: rewrite the guide", commits).log)
    == ["Fixes", "- Crash on help"]
  expect rows(Trunk {}.merge(14, "build!: drop Node 18", commits).log)
    == ["Breaking changes", "- Drop Node 18 (#14)"]
}

test "a feature under a fix's title has a line, and counts toward the bump" {
  trunk = Trunk {}.merge(15, "fix: retry saves", ["feat: add a retry setting"])
  expect rows(trunk.log) == ["Fixes", "- Retry saves (#15)", "  - Add a retry setting"]
  expect Stages(trunk.log).suggestion.bump == :minor
  expect Stages(Trunk {}.merge(15, "feat: retry saves", ["fix: a slip"]).log).suggestion.bump
    == :minor
}

test "a title that shows no kind takes that of the commit that would lead" {
  expect rows(Trunk {}.merge(9, "Saving", ["wip", "fix: a", "perf: b"]).log)
    == ["Fixes", "- Saving (#9)"]
  chores = Trunk {}.merge(9, "Saving", ["docs: a", "ci: b"])
  expect rows(chores.log) == no_entries and Stages(chores.log).suggestion.bump == :nothing
  expect rows(chores.log, choices: Choices { shown_chores: [:docs] })
    == ["Maintenance", "- Saving (#9)"]
}

test "a request is grouped by its title's and its commits' numbers, but not by its chores'" {
  trunk = Trunk {}.push("feat: tags (#1)")
    .merge(10, "fix: tag colors (#1)", ["Tune them"])
    .merge(11, "feat: sync", ["fix: stall (#2)", "docs: tags and sync (#1)"])
    .push("fix: another stall (#2)")
  expect rows(trunk.log) == ["New features", "- Tags (#1, #10)", "- Sync (#11, #2)"]
}

test "muting goes by the title, and not by the merge's own subject" {
  log = dark_mode_log().log
  expect rows(log, choices: Choices { muted: "merge, ada" }) == rows(log)
  expect rows(log, choices: Choices { muted: "dark mode" }) == no_entries
}

test "a revert from outside unfolds a request, and one on its own branch doesn't" {
  commits: List<Str> = ["feat: add dark colors", "fix: menu flicker"]
  partly = Trunk {}.merge(10, "feat: dark mode", commits).push(revert_at(1))
  expect rows(partly.log) == ["Fixes", "- Menu flicker"]
    and Stages(partly.log).suggestion.bump == :patch
  expect rows(partly.push(revert_at(4)).log)
    == ["New features", "- Dark mode (#10)", "  - Add dark colors"]
  expect rows(Trunk {}.merge(10, "Menus", commits + [revert_at(1)]).log)
    == ["Fixes", "- Menus (#10)"]
}

test "a request with no work left has no entry and no bump" {
  start = Trunk {}.push("feat: sync (#1)")
  trunk = each(
    start.merge(10, "feat: offline", ["Tune it"]).push(revert_at(1)).push(revert_at(2)),
    start.merge(10, "feat: go back to files", [revert_at(1)]),
    start.merge(10, "feat: offline", ["fix: stall (#1)"]).push(revert_at(1)),
  )
  expect rows(trunk.log) == no_entries and Stages(trunk.log).suggestion.bump == :nothing
}

test "but a breaking title isn't lost for having only follow-ups" {
  trunk = Trunk {}.push("feat: sync (#1)")
    .merge(10, "fix!: drop v1", ["fix: stall (#1)"])
    .push(revert_at(1))
  expect rows(trunk.log) == ["Breaking changes", "- Drop v1 (#10)"]
    and Stages(trunk.log).suggestion.bump == :major
}

test "two requests that merge the same commits share an entry" {
  log = commit("1000003 9999999 1000001", Host.github.merge_message(12, "fix: crash"), day: none)
    + Trunk {}.merge(11, "fix: crash", ["Check for none"]).log
  expect rows(log) == ["Fixes", "- Crash (#11, #12)"]
}

test "a breaking commit that repeats the title only keeps a line for advice that differs" {
  (title, advice) = ("Drop v1\n\nBREAKING CHANGE: Move.", "  - **To upgrade:** Move.")
  expect rows(Trunk {}.merge(20, title, [title, "feat!: drop v1"]).log)
    == ["Breaking changes", "- Drop v1 (#20)", advice]
  expect rows(Trunk {}.merge(20, title, ["Drop v1\n\nBREAKING CHANGE: Export."]).log) == [
    "Breaking changes",
    "- Drop v1 (#20)",
    advice,
    "  - **Breaking:** Drop v1",
    "    - **To upgrade:** Export.",
  ]
}

fn follow_up(body: Str, commit: Str) -> Trunk {
  Trunk {}.push("feat: sync (#1)").merge(10, body, [commit]).push(revert_at(1))
}

test "a request that follows up reverted work is left out whole, as a squash would be" {
  body = each("fix: sync stall (#1)", "Sync stall\n\nCloses #1", "Sync stall\n\nFixes: 1000001")
  trunk = follow_up(body, "Raise the timeout")
  expect rows(trunk.log) == no_entries and Stages(trunk.log).suggestion.bump == :nothing
  expect rows(trunk.push(revert_at(4)).log) == ["New features", "- Sync (#1, #10)"]
}

test "but not if its title or one of its commits is news or breaking" {
  expect rows(follow_up("feat: export\n\nCloses #1", "Write it").log)
    == ["New features", "- Export (#10, #1)"]
  expect rows(follow_up("fix: stall (#1)", "feat: retries").log)
    == ["Fixes", "- Stall (#1, #10)", "  - Retries"]
  expect rows(follow_up("fix: stall (#1)", "chore!: drop v1").log)
    == ["Breaking changes", "- Stall (#1, #10)", "  - **Breaking:** Drop v1"]
}

test "rewording a title doesn't bring out the commit that repeats it" with test_tabs {
  tab = open_with(Trunk {}.merge(20, "feat: dark mode", ["feat: dark mode"]).log)
  rewrite(tab, "Dark mode #20", "A calmer look")
  tab.click("2 messages behind A calmer look")
  expect sentences(tab) == ["A calmer look #20"] and not tab.is_visible("Give it a line")
}

fn calm_look(more: [Str] = []) -> Trunk {
  commits: List<Str> = ["feat: add dark colors", "fix: menu flicker"]
  Trunk {}.merge(10, "feat: dark mode", commits + more)
}

test "a request that's partly reverted stays folded in her words, and the page asks"
    with test_tabs {
  tab = open_with(calm_look().log)
  rewrite(tab, "Dark mode #10", "A calmer look")
  expect questions(tab).is_empty()

  partly = calm_look().push(revert_at(1))
  replace_log(tab, partly.log)
  expect sentences(tab) == ["A calmer look #10"] and questions(tab) == ["feat: dark mode (#10)"]
  expect tab.texts(css(".quotes li")) == ["feat: add dark colors · 1000001"]

  replace_log(tab, partly.push(revert_at(2)).log)
  expect sentences(tab).is_empty() and questions(tab).is_empty()
  expect bump(tab) == no_bump
  expect reasons(tab)[2] == "It has no work left to announce"
}

test "her answer about it lasts until more of it is reverted" with test_tabs {
  trunk = calm_look(more: ["fix: icons"])
  tab = open_with(trunk.log)
  rewrite(tab, "Dark mode #10", "A calmer look")
  partly = trunk.push(revert_at(1))
  replace_log(tab, partly.log)
  tab.click("It's fine")
  replace_log(tab, partly.push("fix: crash").log)
  tab.reload()
  expect sentences(tab) == ["A calmer look #10", "Crash"] and questions(tab).is_empty()

  replace_log(tab, partly.push(revert_at(3)).log)
  expect questions(tab).size == 1 and tab.count(css(".quotes li")) == 2
}

test "her move of a request waits while it's unfolded, and doesn't announce the bare merge"
    with test_tabs {
  tab = open_with(calm_look().log)
  tab.click("Options for Dark mode")
  tab.click("Move to")
  tab.click(role(:menuitemradio, "Removed"))

  partly = calm_look().push(revert_at(1))
  replace_log(tab, partly.log)
  expect sentences(tab) == ["Menu flicker"] and bump(tab).starts_with("Patch")
  replace_log(tab, partly.push(revert_at(4)).log)
  expect under(tab, "removed") == ["Dark mode #10", "Add dark colors"]
}

test "a request that follows up reverted work can be brought back whole" with test_tabs {
  trunk = Trunk {}.push("feat: sync (#1)").merge(10, "fix: stall (#1)", ["Raise the timeout"])
  tab = open_with(trunk.push(revert_at(1)).log)
  why = "Follows up 1000001, which was reverted"
  expect reasons(tab)[1..3] == [why, "{why}, along with 1000003"]
  tab.click("Bring back line 16")
  tab.click("Notes")
  expect sentences(tab) == ["Stall #1, #10"]
}

test "the stages and the trace show what a request has folded" with test_tabs {
  host = each(Host.github, Host.gitlab)
  tab = open_with(dark_mode_log(host: host).log)
  expect tab.texts(css(".stage strong")) == ["5", "0", "4", "0", "1"]
  expect bump(tab) == "Minor for 1 feature added or removed" and tab.count(css(".alert")) == 0

  entry = "New features › Dark mode"
  by_request = "{entry}, folded by request {host.sign}10"
  expect reasons(tab) == [entry, entry, by_request, by_request, by_request]
  expect tab.texts(css(".outcome")) == ["Folded", "Announced", "Folded", "Folded", "Folded"]
  expect tab.texts(css(".message"))[1].starts_with("Merge ")
}

test "the page says once that --parents would fold the requests, if it would" with test_tabs {
  tab = open_with(without_parents(dark_mode_log().merge(11, "Sync", ["Add a queue"]).log))
  notice: List<Text> = ["Paste git log --parents to fold each pull request into one entry."]
  expect tab.texts(css(".alert")) == notice
  replace_log(tab, "2222222 Merge pull request #10 from ada/dark\n1111111 Add colors")
  expect tab.texts(css(".alert")) == notice

  chore = Trunk {}.merge(14, "docs: rewrite the guide", ["fix: crash on help"]).log
  first_parent = Trunk {}.merge(10, "Dark mode", []).log
  replace_log(tab, without_parents(each(chore, first_parent)))
  expect tab.count(css(".alert")) == 0
}
