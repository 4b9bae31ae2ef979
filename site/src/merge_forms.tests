// What the page shows for a request whose title is in the subject of its merge.
import test_tabs { css }

import ./choices { Choices }
import ./log_helpers { Host, Trunk, revert_at, without_parents }
import ./page_helpers {
  bump, no_bump, open_with, questions, replace_log, rewrite, sentences, under,
}
import ./stage_helpers { no_entries, rows, thanks_rows }

with test_tabs

test "the address in Gitea's merge isn't its title" {
  address = "Reviewed-on: https://example.org/acme/app/pulls"
  first = "Merge pull request 'fix: crash on save' (#10) from b10 into main\n\n{address}/10"
  second = "Merge pull request 'feat!: don't read app.ini' (#13) from b13 into main\n\n{address}/13"
  fixed = Trunk {}.merge_as(Trunk {}.push("fix: crash on save"), first)
  tab = open_with(fixed.merge_as(fixed.push("Rename the file"), second).log)
  expect sentences(tab) == ["Don't read app.ini #13", "Crash on save #10"]
  expect under(tab, "fixes") == ["Crash on save #10"] and bump(tab) == "Major for 1 breaking change"
}

test "each request that's titled as its one commit is one entry" {
  host = each(Host.gitea, Host.titled)
  trunk = Trunk {}
    .merge(10, "fix: crash on save", ["fix: crash on save"], host: host)
    .merge(11, "fix: wrong totals", ["fix: wrong totals"], host: host)
    .merge(12, "fix: slow start", ["fix: slow start"], host: host)
  tab = open_with(trunk.log)
  expect under(tab, "fixes") == ["Crash on save #10", "Wrong totals #11", "Slow start #12"]
  expect sentences(tab).size == 3 and bump(tab) == "Patch for 3 fixes or small changes"
  expect thanks_rows(trunk.log) == [`- Ada, for "Crash on save"`]
}

test "a breaking request is announced once, and not once its commit is reverted" {
  host = each(Host.gitea, Host.titled)
  trunk = Trunk {}.merge(10, "feat!: drop v1", ["feat!: drop v1"], host: host)
  tab = open_with(trunk.log)
  expect sentences(tab) == ["Drop v1 #10"] and bump(tab) == "Major for 1 breaking change"

  replace_log(tab, trunk.push(revert_at(1, subject: "feat!: drop v1")).log)
  expect sentences(tab).is_empty() and bump(tab) == no_bump and questions(tab).is_empty()

  expect rows(Trunk {}.merge(13, "feat!: don't read app.ini", ["Rename the file"], host: host).log)
    == ["Breaking changes", "- Don't read app.ini (#13)"]
}

test "a request folds just with --parents, and a revert can quote its title" {
  host = each(Host.gitea, Host.titled)
  branch = Trunk {}.push("Add a theme picker").signed("Bo").push("Address review")
  trunk = Trunk {}.merge_branch(branch, 10, "Dark mode", host: host)
  expect rows(trunk.log) == ["New features", "- Dark mode (#10)", "  - Add a theme picker"]
  expect thanks_rows(trunk.log) == [`- Ada, for "Dark mode"`, `- Bo, for "Dark mode"`]

  tab = open_with(without_parents(trunk.log))
  expect sentences(tab) == ["Add a theme picker", "Address review"]
  expect tab.texts(css(".alert"))
    == ["Paste git log --parents to fold each pull request into one entry."]

  revert = `Revert "Dark mode"`
  replace_log(tab, trunk.merge(11, revert, [revert], host: host).log)
  expect sentences(tab).is_empty() and bump(tab) == no_bump and questions(tab).is_empty()
}

test "a release from a shared branch keeps its entries, even from a fork" {
  (host, source) =
    each((Host.gitea, "develop"), (Host.gitea, "bo/app:develop"), (Host.titled, "develop"))
  branch = Trunk {}.push("feat: add export (#21)").push("fix: crash on save (#22)")
  tab = open_with(Trunk {}.merge_branch(branch, 30, "Develop", host: host, source: source).log)
  expect sentences(tab) == ["Add export #21", "Crash on save #22"]
  expect bump(tab).starts_with("Minor")
}

test "with --oneline, Gitea's merge is routine, as any host's is" {
  merge = "2222222 Merge pull request 'fix: crash' (#10) from b10 into main"
  tab = open_with("{merge}\n1111111 fix: crash")
  expect sentences(tab) == ["Crash"] and tab.count(css(".alert")) == 1
}

test "a merge that's named after its request doesn't announce its reverted commit" {
  trunk = Trunk {}.merge(10, "feat!: drop v1", ["feat!: drop v1"], host: :titled)
  tab = open_with(trunk.push(revert_at(1, subject: "feat!: drop v1")).log)
  expect sentences(tab).is_empty() and bump(tab) == no_bump
}

test "with --oneline and --parents, a title in a subject is read" {
  subject = each(Host.gitea, Host.titled).merge_message(10, "feat!: drop v1").lines()[0].trim()
  log = "2222222 0000000 1111111 {subject}\n1111111 0000000 feat!: drop v1"
  expect rows(log) == ["Breaking changes", "- Drop v1 (#10)"]
  expect rows("3333333 2222222 Revert 1111111\n{log}") == no_entries
}

test "her wording of such a merge carries over from a log that doesn't show it to be one" {
  tab = open_with("{each("", "1000002 ")}feat: dark mode (#10)\nfeat: add colors")
  expect sentences(tab) == ["Add colors", "Dark mode #10"]
  rewrite(tab, "Dark mode #10", "A calmer look")
  replace_log(tab, Trunk {}.merge(10, "feat: dark mode", ["feat: add colors"], host: :titled).log)
  expect sentences(tab) == ["A calmer look #10", "Add colors"]
}

test "showing the merges doesn't announce a title whose work is reverted" {
  host = each(Host.gitea, Host.titled)
  trunk = Trunk {}.merge(10, "feat: dark mode", ["feat: dark mode", "fix: flicker"], host: host)
  log = trunk.push(revert_at(1, subject: "feat: dark mode")).log
  expect rows(log, choices: Choices { shown_chores: [:merges] })
    == ["Fixes", "- Flicker", "Maintenance", "- Merge pull request #10"]
}

test "a revert of one request by its number leaves another" {
  trunk = Trunk {}
    .merge(10, "fix: crash", ["Check for none"], host: :titled)
    .merge(11, "fix: stall", ["Raise the timeout"], host: :titled)
  expect rows(trunk.push("Revert pull request #10").log) == ["Fixes", "- Stall (#11)"]
}

// These are the edits as the page saved them before it read either form as a request.
test "her saved wording and moves still find these merges" {
  gitea = `{"anchor":{"hash":"1000002","issues":["'fix:","#10"],`
    + `"signature":"0 : merge pull request fix crash from config into main"},`
    + `"change":{"wording":"Saving is safe"}}`
  titled = `{"anchor":{"hash":"1000004","issues":["#12"],"signature":"0 : dark mode"},`
    + `"change":{"wording":"A calmer look","heading":"improvements"}}`
  trunk = Trunk {}
    .merge(10, "fix: crash", ["fix: crash"], host: :gitea)
    .merge(12, "Dark mode", ["Tune the colors"], host: :titled)
  tab = open_with(trunk.log)
  tab.store(:local, "choices", "\{\"edits\":[{gitea},{titled}]\}")
  tab.reload()
  expect sentences(tab) == ["A calmer look #12", "Saving is safe #10"]
  expect under(tab, "improvements") == ["A calmer look #12"]
}
