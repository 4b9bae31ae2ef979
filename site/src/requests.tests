// How each host's merge is read as a request, and that its form makes no difference.
import test_tabs { css }

import ./choices { Choices }
import ./doubts { Doubt }
import ./log_helpers { Host, Prefix, Trunk, revert_at, without_parents }
import ./page_helpers {
  bump, no_bump, open_with, questions, reasons, replace_log, rewrite, sentences, traced, under,
}
import ./request_folds
import ./stage_helpers { Stages, history_of, no_entries, rows, thanks_rows }
import ./version { Suggestion }

test "GitLab's request has a title, and its number isn't an issue's" with test_tabs {
  log = Trunk {}.merge(
    20,
    "feat!: read settings from app.toml",
    ["Rename the config file"],
    host: :gitlab,
  ).push("fix: crash on save (#20)").log
  tab = open_with(log)
  expect under(tab, "breaking") == ["Read settings from app.toml !20"]
  expect under(tab, "fixes") == ["Crash on save #20"]
  expect sentences(tab).size == 2 and bump(tab) == "Major for 1 breaking change"

  replace_log(tab, log.replace("See merge request acme/app!20", ""))
  expect sentences(tab) == ["Crash on save #20", "Rename the config file"]
  expect bump(tab).starts_with("Patch") and reasons(tab)[1] == "Routine: Merges"
}

test "Bitbucket's request has a title, and its merge's subject isn't announced" with test_tabs {
  tab = open_with(
    Trunk {}.merge(
      20,
      "feat!: read settings from app.toml",
      ["Rename the config file"],
      host: :bitbucket,
    ).log
  )
  expect sentences(tab) == ["Read settings from app.toml #20"]
  expect bump(tab) == "Major for 1 breaking change"
}

test "a log with no bodies has no titles" {
  log = "2222222 0000000 1111111 Merge pull request #20 from ada/v2\n1111111 0000000 Rename it"
  expect rows(log) == ["Other changes", "- Rename it"]
}

test "any host's merge is routine if it has no title" (host: Host) {
  branch = each("config", "SHOP-12", "fix/xss")
  expect rows(Trunk {}.merge(20, "", [], host: host, source: branch).log) == no_entries
}

test "the address in Gitea's merge isn't its title" with test_tabs {
  address = "Reviewed-on: https://example.org/acme/app/pulls"
  first = "Merge pull request 'fix: crash on save' (#10) from b10 into main\n\n{address}/10"
  second = "Merge pull request 'feat!: don't read app.ini' (#13) from b13 into main\n\n{address}/13"
  fixed = Trunk {}.merge_as(Trunk {}.push("fix: crash on save"), first)
  tab = open_with(fixed.merge_as(fixed.push("Rename the file"), second).log)
  expect sentences(tab) == ["Don't read app.ini #13", "Crash on save #10"]
  expect under(tab, "fixes") == ["Crash on save #10"] and bump(tab) == "Major for 1 breaking change"
}

test "each request that's titled as its one commit is one entry" with test_tabs {
  host = each(Host.gitea, Host.titled)
  trunk = Trunk {}
    .merge(10, "fix: crash on save", ["fix: crash on save"], host: host)
    .merge(11, "fix: wrong totals", ["fix: wrong totals"], host: host)
    .merge(12, "fix: slow start", ["fix: slow start"], host: host)
  tab = open_with(trunk.log)
  expect under(tab, "fixes") == ["Crash on save #10", "Wrong totals #11", "Slow start #12"]
  expect sentences(tab).size == 3 and bump(tab) == "Patch for 3 fixes or small changes"
  expect thanks_rows(trunk.log) == [`- Ada, for "Crash on save"`]
}

test "a breaking request is announced once, and not once its commit is reverted" with test_tabs {
  host = each(Host.gitea, Host.titled)
  trunk = Trunk {}.merge(10, "feat!: drop v1", ["feat!: drop v1"], host: host)
  tab = open_with(trunk.log)
  expect sentences(tab) == ["Drop v1 #10"] and bump(tab) == "Major for 1 breaking change"

  replace_log(tab, trunk.push(revert_at(1, subject: "feat!: drop v1")).log)
  expect sentences(tab).is_empty() and bump(tab) == no_bump and questions(tab).is_empty()

  expect rows(Trunk {}.merge(13, "feat!: don't read app.ini", ["Rename the file"], host: host).log)
    == ["Breaking changes", "- Don't read app.ini (#13)"]
}

test "a request folds just with --parents, and a revert can quote its title" with test_tabs {
  host = each(Host.gitea, Host.titled)
  branch = Trunk {}.push("Add a theme picker").signed("Bo").push("Address review")
  trunk = Trunk {}.merge_branch(branch, 10, "Dark mode", host: host)
  expect rows(trunk.log) == ["New features", "- Dark mode (#10)", "  - Add a theme picker"]
  expect thanks_rows(trunk.log) == [`- Ada, for "Dark mode"`, `- Bo, for "Dark mode"`]

  tab = open_with(without_parents(trunk.log))
  expect sentences(tab) == ["Add a theme picker", "Address review"]
  expect tab.texts(css(".alert"))
    == ["Paste git log --parents to fold each pull request into one entry."]

  revert = `Revert "Dark mode"`
  replace_log(tab, trunk.merge(11, revert, [revert], host: host).log)
  expect sentences(tab).is_empty() and bump(tab) == no_bump and questions(tab).is_empty()
}

test "a release from a shared branch keeps its entries, even from a fork" with test_tabs {
  (host, source) =
    each((Host.gitea, "develop"), (Host.gitea, "bo/app:develop"), (Host.titled, "develop"))
  branch = Trunk {}.push("feat: add export (#21)").push("fix: crash on save (#22)")
  tab = open_with(Trunk {}.merge_branch(branch, 30, "Develop", host: host, source: source).log)
  expect sentences(tab) == ["Add export #21", "Crash on save #22"]
  expect bump(tab).starts_with("Minor")
}

test "with --oneline, Gitea's merge is routine, as any host's is" with test_tabs {
  merge = "2222222 Merge pull request 'fix: crash' (#10) from b10 into main"
  tab = open_with("{merge}\n1111111 fix: crash")
  expect sentences(tab) == ["Crash"] and tab.count(css(".alert")) == 1
}

test "a merge that's named after its request doesn't announce its reverted commit" with test_tabs {
  trunk = Trunk {}.merge(10, "feat!: drop v1", ["feat!: drop v1"], host: :titled)
  tab = open_with(trunk.push(revert_at(1, subject: "feat!: drop v1")).log)
  expect sentences(tab).is_empty() and bump(tab) == no_bump
}

test "with --oneline and --parents, a title in a subject is read" {
  subject = each(Host.gitea, Host.titled).merge_message(10, "feat!: drop v1").lines()[0].trim()
  log = "2222222 0000000 1111111 {subject}\n1111111 0000000 feat!: drop v1"
  expect rows(log) == ["Breaking changes", "- Drop v1 (#10)"]
  expect rows("3333333 2222222 Revert 1111111\n{log}") == no_entries
}

test "her wording of such a merge carries over from a log that doesn't show it to be one"
    with test_tabs {
  tab = open_with("{each("", "1000002 ")}feat: dark mode (#10)\nfeat: add colors")
  expect sentences(tab) == ["Add colors", "Dark mode #10"]
  rewrite(tab, "Dark mode #10", "A calmer look")
  replace_log(tab, Trunk {}.merge(10, "feat: dark mode", ["feat: add colors"], host: :titled).log)
  expect sentences(tab) == ["A calmer look #10", "Add colors"]
}

test "showing the merges doesn't announce a title whose work is reverted" {
  host = each(Host.gitea, Host.titled)
  trunk = Trunk {}.merge(10, "feat: dark mode", ["feat: dark mode", "fix: flicker"], host: host)
  log = trunk.push(revert_at(1, subject: "feat: dark mode")).log
  expect rows(log, choices: Choices { shown_chores: [:merges] })
    == ["Fixes", "- Flicker", "Maintenance", "- Merge pull request #10"]
}

test "a request whose commits aren't in the log reads as its title" with test_tabs {
  trunk =
    Trunk {}.merge(10, "feat: dark mode", [], host: each(Host.github, Host.gitea, Host.titled))
  expect rows(trunk.log) == ["New features", "- Dark mode (#10)"]
  expect thanks_rows(trunk.log) == ["- Ada"]
  tab = open_with(trunk.log)
  expect bump(tab).starts_with("Minor") and traced(tab) == ["feat: dark mode (#10)"]

  tab.click("Notes")
  replace_log(tab, trunk.push(`Revert "feat: dark mode"`).log)
  expect sentences(tab).is_empty() and bump(tab) == no_bump and questions(tab).is_empty()
}

test "a title that's only a merge's subject counts as none" {
  log = Trunk {}.merge(10, each("", "Merge pull request #9 from bo/tags"), [], host: :gitea).log
  expect rows(log) == no_entries and request_folds.would_fold_with_parents(history_of(log))
}

test "a mere merge's line has no title, and the trace has its subject as pasted" with test_tabs {
  (host, line) = each(
    (Host.github, "Merge pull request #14 from acme/b"),
    (Host.gitea, "Merge pull request #14"),
    (Host.titled, "Merge pull request #14"),
  )
  message = host.merge_message(14, "docs: rewrite the guide", source: "b")
  tab = open_with(Trunk {}.merge_as(Trunk {}.push("fix: crash on help"), message).log)
  tab.click("Hide Merges")
  expect under(tab, "fixes") == ["Crash on help"] and under(tab, "maintenance") == [line]
  expect bump(tab).starts_with("Patch")
  expect traced(tab) == [Text(message.lines()[0]), "fix: crash on help"]
}

// These are the edits as the page saved them before it read either form as a request.
test "her saved wording and moves still find these merges" with test_tabs {
  gitea = `{"anchor":{"hash":"1000002","issues":["'fix:","#10"],`
    + `"signature":"0 : merge pull request fix crash from config into main"},`
    + `"change":{"wording":"Saving is safe"}}`
  titled = `{"anchor":{"hash":"1000004","issues":["#12"],"signature":"0 : dark mode"},`
    + `"change":{"wording":"A calmer look","heading":"improvements"}}`
  trunk = Trunk {}
    .merge(10, "fix: crash", ["fix: crash"], host: :gitea)
    .merge(12, "Dark mode", ["Tune the colors"], host: :titled)
  tab = open_with(trunk.log)
  tab.store(:local, "choices", "\{\"edits\":[{gitea},{titled}]\}")
  tab.reload()
  expect sentences(tab) == ["A calmer look #12", "Saving is safe #10"]
  expect under(tab, "improvements") == ["A calmer look #12"]
}

// The rest draws any history of requests, and checks that the form of their merges makes no
// difference.

type Drawn = Prefix
  where it is :plain | :feature | :fix | :perf | :docs | :breaking_feat | :tagged | :footer

// There are few topics, so that they're often shared. Some read like the rest of a merge's subject.
table Topic | text: Str {
  tags      | "add tags"
  quotes    | "don't trim 'names'"
  merged    | "merged 'cells' (#2) from develop into rows"
}

data Change { prefix: Drawn, topic: Topic, cites_issue: Bool }

table Description | text: Str {
  absent          | ""
  prose           | "\n\nIt was asked for."
  closing         | "\n\nCloses #1"
  footer          | "\n\nBREAKING CHANGE: Move."
  empty_section   | "\n\n## Breaking changes\n\nNone"
}

type Reference = hash | title | number | topic

type Step =
  | push(Change)
  | request(title: Change, description: Description, commit: Change?, has_more: Bool)
  | release(Change)
  | revert_commit(choice: u8)
  | revert_request(choice: u8, reference: Reference, is_merged: Bool)

type Steps = List<Step> where it.size <= 8

type Format = with_parents | plain | first_parent

data Merged { place: Int, subject: Text, title: Text, topic: Topic }

type Team {
  host: Host,
  format: Format,
  // A revert of a merge by hash quotes that merge's own subject, as git's does.
  quotes_merges: Bool,
  trunk: Trunk = Trunk {},
  commits: List<(Text, Int)> = [],
  requests: List<Merged> = [],
}

fn Change.text(self) -> Text {
  "{@prefix.text}{@topic.text}{if @cites_issue { " (#1)" } else { "" }}"
}

fn number_at(place: Int) -> Int { 100 + place }

// Gives the subject of the merge.
fn Team.merge(edit self, source: Str, body: Str, commits: [Text]) -> Text {
  var branch = @trunk.signed("Bo")
  for message in commits {
    branch = branch.push(message)
    @commits.push((Text(message.cut('\n').0), branch.size()))
  }

  if @format == :first_parent { branch.log = @trunk.log }
  message = @host.merge_message(number_at(branch.size() + 1), body, source: source)
  @trunk = @trunk.merge_as(branch, message)
  message.cut('\n').0
}

fn Team.play(edit self, step: Step) {
  match step {
    :push(change) => @trunk = @trunk.push(change.text())
    :request(change, description, commit, has_more) => {
      title = change.text()
      var commits: List<Text> = ["{(commit else change).text()}{description.text}"]
      if has_more { commits.push("Address review") }
      subject = @merge("patch-1", "{title}{description.text}", commits)
      @requests.push(Merged { place: @trunk.size(), subject, title, topic: change.topic })
    }
    :release(change) => _ = @merge("develop", "Develop", [change.text(), "fix: crash"])
    :revert_commit(choice) => {
      if @commits.is_empty() { return }
      (subject, place) = @commits[Int(choice) % @commits.size]
      @trunk = @trunk.push(revert_at(place, subject: subject))
    }
    :revert_request(choice, reference, is_merged) => {
      if @requests.is_empty() { return }
      target = @requests[Int(choice) % @requests.size]
      by_title = "Revert \"{target.title}\""
      message = match reference {
        :hash if @quotes_merges => revert_at(target.place, subject: target.subject)
        :hash => revert_at(target.place)
        :title => by_title
        :number => "Revert #{if choice < 128 { 1 } else { number_at(target.place) }}"
        :topic => "Revert {target.topic.text.cut(' ').1 else ""}"
      }

      if is_merged and reference != :hash {
        _ = @merge("revert-1", message, [message])
      } else {
        @trunk = @trunk.push(message)
      }
    }
  }
}

data Shown {
  notes: List<Text>,
  thanks: List<Text>,
  suggestion: Suggestion,
  questions: List<Doubt>,
  asks_for_parents: Bool,
}

// With --first-parent, the log lacks a revert that a request brought in, so a revert of that goes
// by its subject. It could then fit a revert that quotes a merge, whose words differ with the host.
fn may_revert_missing_revert(steps: [Step], format: Format) -> Bool {
  merged = steps.find_where(step => step is :revert_request(_, :title | :number | :topic, true))
    else return false
  format == :first_parent and steps[merged..].any(step => step is :revert_commit(_))
}

// This is among README.md's limits. The right answer is that there's nothing to announce.
test "a revert whose hash is missing can take another revert that reads the same" {
  revert = `Revert "perf: add tags"`
  misread: List<Text> = ["Improvements", "- Add tags (#10)"]
  for (host, expected) in [(Host.github, no_entries), (Host.titled, misread)] {
    merge = host.merge_message(10, "perf: add tags")
    trunk = Trunk {}.merge(10, "perf: add tags", [], host: host)
      .push(revert_at(2, subject: merge.cut('\n').0))
      .merge(11, revert, [], host: host)
      .push(revert_at(4, subject: revert))
      .push(revert_at(4, subject: revert))
    expect rows(trunk.log) == expected
  }
}

fn shown(steps: [Step], host: Host, format: Format) -> Shown {
  var team = Team { host, format, quotes_merges: not may_revert_missing_revert(steps, format) }
  for step in steps { team.play(step) }
  log = if format == :plain { without_parents(team.trunk.log) } else { team.trunk.log }
  Stages { groups, suggestion, .. } = Stages(log)
  Shown {
    notes: rows(log),
    thanks: thanks_rows(log),
    suggestion,
    questions: doubts.find(groups.history, Choices {}),
    asks_for_parents: request_folds.would_fold_with_parents(groups.history),
  }
}

// GitLab is left to other tests, since its numbers are written differently.
test "the notes, thanks, bump and questions are the same whichever form the merges have" (
  steps: Steps,
  format: Format,
) {
  expected = shown(steps, :github, format)
  for host in Host.all.filter(host => host is not (:github | :gitlab)) {
    expect shown(steps, host, format) == expected
  }
}
