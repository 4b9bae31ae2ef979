// What the page shows for pull requests that were merged with merge commits.
import test_tabs { BrowserTab, css, role }

import ./log_helpers { Host, Trunk, dark_mode_log, revert_at, without_parents }
import ./page_helpers {
  bump, no_bump, open_with, questions, replace_log, rewrite, sentences, under,
}

with test_tabs

fn reasons(tab: BrowserTab) -> List<Text> {
  tab.click("Trace")
  tab.texts(css(".why"))
}

fn dark_mode(title: Str = "Dark mode") -> Trunk {
  Trunk {}.push("fix: crash on save")
    .merge(10, title, ["feat: add a theme picker", "feat: add dark colors"])
}

fn dark_mode_reverted(title: Str = "Dark mode", body: Str = "") -> Trunk {
  dark_mode(title).merge(11, "Revert \"{title}\"", ["Revert \"{title}\"\n\n{body}"])
}

test "a revert that quotes a request's title cancels the whole request" {
  tab = open_with(dark_mode_reverted(each("Dark mode", "feat: add a theme picker")).log)
  expect sentences(tab) == ["Crash on save"] and under(tab, "fixes") == ["Crash on save"]
  expect bump(tab) == "Patch for 1 fix or small change" and questions(tab).is_empty()
  expect reasons(tab) == [
    "Routine: Merges",
    "Reverts 1000004, 1000003, 1000002",
    "Reverted by 1000005",
    "Reverted by 1000005",
    "Reverted by 1000005",
    "Fixes › Crash on save",
  ]
}

test "a hash still reverts one of a request's commits alone" {
  tab = open_with(
    dark_mode_reverted("feat: add a theme picker", "This reverts commit 1000002.").log
  )
  expect sentences(tab) == ["Add dark colors", "Crash on save"]
  expect under(tab, "features") == ["Add dark colors"] and bump(tab).starts_with("Minor")
}

test "reverting the revert brings the request back, with her wording" {
  tab = open_with(dark_mode().log)
  rewrite(tab, "Add dark colors", "Easier on the eyes")
  replace_log(tab, dark_mode_reverted().log)
  expect sentences(tab) == ["Crash on save"]

  again = `Revert "Revert "Dark mode""`
  replace_log(tab, dark_mode_reverted().merge(12, again, [again]).log)
  expect under(tab, "features") == ["Dark mode #10", "Add a theme picker", "Easier on the eyes"]
  expect under(tab, "fixes") == ["Crash on save"] and sentences(tab).size == 4
  expect bump(tab).starts_with("Minor") and questions(tab).is_empty()
}

test "without --parents, it cancels what it can of a request, and warns" {
  tab = open_with(without_parents(dark_mode_reverted().log))
  expect sentences(tab) == ["Add a theme picker", "Crash on save"]
  expect tab.has_text(css(".doubts"), "Paste git log --parents to cancel the rest.")

  replace_log(tab, without_parents(dark_mode_reverted("feat: add a theme picker").log))
  expect sentences(tab) == ["Crash on save"]
  expect tab.has_text(css(".doubts"), "Paste git log --parents to cancel the rest.")
}

const settings_title = "feat!: read settings from app.toml"
const with_footer = "New settings file\n\nBREAKING CHANGE: Rename app.ini to app.toml."
const renaming = "Rename the config file"

test "an unfolded breaking title gets an entry, whatever the filters" {
  tab = open_with(without_parents(Trunk {}.merge(20, settings_title, [renaming]).log))
  for muted in ["", "settings, merge"] {
    tab.type("Messages that mention", muted)
    expect under(tab, "breaking") == ["Read settings from app.toml #20"]
    expect under(tab, "other") == ["Rename the config file"] and sentences(tab).size == 2
    expect bump(tab) == "Major for 1 breaking change"
  }

  expect reasons(tab)
    == ["Breaking changes › Read settings from app.toml", "Other changes › Rename the config file"]
}

test "a breaking commit speaks for its unfolded request" {
  tab = open_with(
    without_parents(Trunk {}.merge(20, settings_title, ["feat!: rename the config file"]).log)
  )
  expect sentences(tab) == ["Rename the config file"] and under(tab, "breaking").size == 1
  expect bump(tab) == "Major for 1 breaking change"
  expect reasons(tab)[0] == "Routine: Merges"
}

test "a folded request is breaking by its title or by a commit, and is counted once" {
  tab = open_with(Trunk {}.merge(20, settings_title, [renaming, settings_title]).log)
  expect under(tab, "breaking") == ["Read settings from app.toml #20"] and sentences(tab).size == 1
  expect bump(tab) == "Major for 1 breaking change"

  commits: List<Str> = [renaming, "feat!: drop app.ini"]
  replace_log(tab, Trunk {}.merge(20, "feat: new settings", commits).log)
  tab.type("Messages that mention", "settings")
  expect under(tab, "breaking") == ["New settings #20", "Breaking: Drop app.ini"]
  expect sentences(tab).size == 2 and bump(tab) == "Major for 1 breaking change"
}

test "a title's line has the advice of the commit that shares it, in her words or its own" {
  tab = open_with(Trunk {}.merge(20, "New settings file", [with_footer]).log)
  expect tab.texts(css(".advice")) == ["To upgrade: Rename app.ini to app.toml."]
  rewrite(tab, "New settings file #20", "Settings have moved")
  tab.click(css(".advice"))
  tab.type("How to upgrade", "Run migrate.")
  tab.press("enter")
  expect tab.texts(css(".sentence, .advice"))
    == ["Settings have moved #20", "To upgrade: Run migrate."]

  tab.click("Options for Settings have moved")
  tab.click("Restore the original wording")
  expect tab.texts(css(".sentence, .advice"))
    == ["New settings file #20", "To upgrade: Rename app.ini to app.toml."]
}

test "rewording a title doesn't bring out the commit that repeats it" {
  tab = open_with(Trunk {}.merge(20, "feat: dark mode", ["feat: dark mode"]).log)
  rewrite(tab, "Dark mode #20", "A calmer look")
  tab.click("2 messages behind A calmer look")
  expect sentences(tab) == ["A calmer look #20"] and not tab.is_visible("Give it a line")
}

test "a merge with a breaking footer reads as its title" {
  tab = open_with(Trunk {}.merge(20, with_footer, [renaming]).log)
  expect under(tab, "breaking") == ["New settings file #20"]
  expect tab.texts(css(".advice")) == ["To upgrade: Rename app.ini to app.toml."]
  expect sentences(tab).size == 1 and bump(tab) == "Major for 1 breaking change"
}

test "a breaking request isn't announced once it or all its commits are reverted" {
  body = each(settings_title, with_footer)
  (trunk, revert) = (Trunk {}.merge(20, body, [renaming]), "Revert \"{body.lines()[0]}\"")
  reverted = each(trunk.merge(21, revert, [revert]), trunk.push(revert_at(1, subject: renaming)))
  tab = open_with(reverted.log)
  expect sentences(tab).is_empty() and questions(tab).is_empty()
  expect bump(tab) == no_bump
}

test "her wording of a title waits while the request's work is reverted" {
  trunk = Trunk {}.merge(20, settings_title, [renaming])
  tab = open_with(trunk.log)
  rewrite(tab, "Read settings from app.toml #20", "Settings have moved")
  reverted = trunk.push(revert_at(1, subject: renaming))
  replace_log(tab, reverted.log)
  expect sentences(tab).is_empty()

  replace_log(tab, reverted.push("Revert 1000003").log)
  expect under(tab, "breaking") == ["Settings have moved #20"]
}

test "GitLab's request has a title, and its number isn't an issue's" {
  log = Trunk {}.merge(20, settings_title, [renaming], host: :gitlab)
    .push("fix: crash on save (#20)").log
  tab = open_with(log)
  expect under(tab, "breaking") == ["Read settings from app.toml !20"]
  expect under(tab, "fixes") == ["Crash on save #20"]
  expect sentences(tab).size == 2 and bump(tab) == "Major for 1 breaking change"

  replace_log(tab, log.replace("See merge request acme/app!20", ""))
  expect sentences(tab) == ["Crash on save #20", "Rename the config file"]
  expect bump(tab).starts_with("Patch") and reasons(tab)[1] == "Routine: Merges"
}

test "Bitbucket's request has a title, and its merge's subject isn't announced" {
  tab = open_with(Trunk {}.merge(20, settings_title, [renaming], host: :bitbucket).log)
  expect sentences(tab) == ["Read settings from app.toml #20"]
  expect bump(tab) == "Major for 1 breaking change"
}

test "any host's request can be reverted by its title, with or without --first-parent" {
  host = each(Host.gitlab, Host.bitbucket)
  alone = Trunk {}.merge(10, "feat: dark mode", [], host: host)
  tab = open_with(alone.log)
  expect under(tab, "features") == ["Dark mode {host.sign}10"] and bump(tab).starts_with("Minor")

  commits: List<Str> = ["feat: add a theme picker", "feat: add dark colors"]
  trunk = each(alone, Trunk {}.merge(10, "feat: dark mode", commits, host: host))
  replace_log(tab, trunk.push(`Revert "feat: dark mode"`).log)
  expect sentences(tab).is_empty() and questions(tab).is_empty()
  expect bump(tab) == no_bump
}

test "a fix between a request's merge and its revert follows up reverted work" {
  (fix, revert) = ("fix: dark contrast (#10)", `Revert "Dark mode"`)
  merged = Trunk {}.merge(10, "Dark mode", ["feat: add a theme picker", "feat: add dark colors"])
  tab = open_with(merged.push(revert).push(fix).log)
  expect under(tab, "fixes") == ["Dark contrast #10"] and sentences(tab).size == 1

  replace_log(tab, merged.push(fix).push(revert).log)
  expect sentences(tab).is_empty() and bump(tab) == no_bump
  expect reasons(tab)[1] == "Follows up 1000003, which was reverted"
}

fn calm_look(more: [Str] = []) -> Trunk {
  commits: List<Str> = ["feat: add dark colors", "fix: menu flicker"]
  Trunk {}.merge(10, "feat: dark mode", commits + more)
}

test "a request that's partly reverted stays folded in her words, and the page asks" {
  tab = open_with(calm_look().log)
  rewrite(tab, "Dark mode #10", "A calmer look")
  expect questions(tab).is_empty()

  partly = calm_look().push(revert_at(1))
  replace_log(tab, partly.log)
  expect sentences(tab) == ["A calmer look #10"] and questions(tab) == ["feat: dark mode (#10)"]
  expect tab.texts(css(".quotes li")) == ["feat: add dark colors · 1000001"]

  replace_log(tab, partly.push(revert_at(2)).log)
  expect sentences(tab).is_empty() and questions(tab).is_empty()
  expect bump(tab) == no_bump
  expect reasons(tab)[2] == "It has no work left to announce"
}

test "her answer about it lasts until more of it is reverted" {
  trunk = calm_look(more: ["fix: icons"])
  tab = open_with(trunk.log)
  rewrite(tab, "Dark mode #10", "A calmer look")
  partly = trunk.push(revert_at(1))
  replace_log(tab, partly.log)
  tab.click("It's fine")
  replace_log(tab, partly.push("fix: crash").log)
  tab.reload()
  expect sentences(tab) == ["A calmer look #10", "Crash"] and questions(tab).is_empty()

  replace_log(tab, partly.push(revert_at(3)).log)
  expect questions(tab).size == 1 and tab.count(css(".quotes li")) == 2
}

test "her move of a request waits while it's unfolded, and doesn't announce the bare merge" {
  tab = open_with(calm_look().log)
  tab.click("Options for Dark mode")
  tab.click("Move to")
  tab.click(role(:menuitemradio, "Removed"))

  partly = calm_look().push(revert_at(1))
  replace_log(tab, partly.log)
  expect sentences(tab) == ["Menu flicker"] and bump(tab).starts_with("Patch")
  replace_log(tab, partly.push(revert_at(4)).log)
  expect under(tab, "removed") == ["Dark mode #10", "Add dark colors"]
}

test "a request that follows up reverted work can be brought back whole" {
  trunk = Trunk {}.push("feat: sync (#1)").merge(10, "fix: stall (#1)", ["Raise the timeout"])
  tab = open_with(trunk.push(revert_at(1)).log)
  why = "Follows up 1000001, which was reverted"
  expect reasons(tab)[1..3] == [why, "{why}, along with 1000003"]
  tab.click("Bring back line 16")
  tab.click("Notes")
  expect sentences(tab) == ["Stall #1, #10"]
}

test "the stages and the trace show what a request has folded" {
  host = each(Host.github, Host.gitlab)
  tab = open_with(dark_mode_log(host: host).log)
  expect tab.texts(css(".stage strong")) == ["5", "0", "4", "0", "1"]
  expect bump(tab) == "Minor for 1 feature added or removed" and tab.count(css(".alert")) == 0

  entry = "New features › Dark mode"
  by_request = "{entry}, folded by request {host.sign}10"
  expect reasons(tab) == [entry, entry, by_request, by_request, by_request]
  expect tab.texts(css(".outcome")) == ["Folded", "Announced", "Folded", "Folded", "Folded"]
  expect tab.texts(css(".message"))[1].starts_with("Merge ")
}

test "the page says once that --parents would fold the requests, if it would" {
  tab = open_with(without_parents(dark_mode_log().merge(11, "Sync", ["Add a queue"]).log))
  notice: List<Text> = ["Paste git log --parents to fold each pull request into one entry."]
  expect tab.texts(css(".alert")) == notice
  replace_log(tab, "2222222 Merge pull request #10 from ada/dark\n1111111 Add colors")
  expect tab.texts(css(".alert")) == notice

  chore = Trunk {}.merge(14, "docs: rewrite the guide", ["fix: crash on help"]).log
  first_parent = Trunk {}.merge(10, "Dark mode", []).log
  replace_log(tab, without_parents(each(chore, first_parent)))
  expect tab.count(css(".alert")) == 0
}

test "a request can be found by its title, to pair a revert with it" {
  tab = open_with(calm_look().push("Revert that color thing").log)
  tab.click("Choose what it reverts")
  tab.type("Search the changes", "dark mode")
  expect tab.texts(role(:option)) == ["feat: dark mode (#10) · 1000003"]
  tab.press("enter")
  expect sentences(tab).is_empty()
}
