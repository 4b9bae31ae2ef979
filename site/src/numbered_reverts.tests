// GitLab's revert quotes a merge's subject, which many requests may share, and gives the number.
import test_tabs

import ./choices { Choices }
import ./doubts
import ./log_helpers { Host, Trunk }
import ./page_helpers { bump, open_with, questions, replace_log, sentences, under }
import ./stage_helpers { history_of, rows }

const revert = `Revert "Merge branch 'patch-1' into 'main'"`

fn reverted_with(body: Str) -> Trunk {
  Trunk {}
    .merge(20, "feat: add export", ["feat: add export"], host: :gitlab, source: "patch-1")
    .merge(21, "feat!: drop v1", ["feat!: drop v1"], host: :gitlab, source: "patch-1")
    .merge(22, revert, ["{revert}\n\n{body}"], host: :gitlab)
}

test "a revert cancels the request whose number it gives, or else none" with test_tabs {
  tab = open_with(reverted_with("This reverts merge request !20").log)
  expect sentences(tab) == ["Drop v1 !21"] and bump(tab).starts_with("Major")
  expect questions(tab).is_empty()

  replace_log(tab, reverted_with("This reverts merge request !21").log)
  expect sentences(tab) == ["Add export !20"] and bump(tab).starts_with("Minor")

  replace_log(tab, reverted_with("This reverts merge request !5").log)
  expect under(tab, "breaking") == ["Drop v1 !21"] and under(tab, "features") == ["Add export !20"]
  expect under(tab, "removed") == ["Reverted: Merge branch 'patch-1' into 'main'"]
  expect questions(tab) == [revert] and bump(tab).starts_with("Major")
}

test "her pairing decides before the number, and so does a hash that's in the log" with test_tabs {
  number = "This reverts merge request !20"
  expect rows(reverted_with("This reverts commit 1000004.\n{number}").log)
    == ["New features", "- Add export (!20)"]
  expect rows(reverted_with("This reverts commit 9999999.\n{number}").log)
    == ["Breaking changes", "- Drop v1 (!21)"]

  // She pairs it while the log lacks that request.
  whole = reverted_with(number).log
  tab = open_with(whole.cut_text("commit 1000002 ").0)
  tab.click("Choose what it reverts")
  tab.type("Search the changes", "!21")
  tab.press("enter")
  replace_log(tab, whole)
  expect sentences(tab) == ["Add export !20"]
}

test "a commit that only cites a request isn't taken for it" {
  fix = each("fix: a slip (!5)", "fix: a slip\n\nSee merge request acme/app!5")
  log = Trunk {}.push(fix).push("{revert}\n\nThis reverts merge request !5").log
  expect rows(log)[1].starts_with("- A slip") and rows(log)[2] == "Removed"
}

test "the page asks about a revert of several requests, if the log lacks one" with test_tabs {
  body = "This reverts merge request !5\nThis reverts merge request !20"
  tab = open_with(reverted_with(body).log)
  expect sentences(tab) == ["Drop v1 !21"] and questions(tab) == [revert]
}

// How a request lands. Without its commits, the log is as --first-parent gives it.
type Landing = merged | merged_without_commits | squashed | squashed_with_footer

// A request that reverts none brings in new work. One that's chosen may be from an earlier release.
data Step { landing: Landing, reverts: u8?, has_description: Bool }
type Steps = List<Step> where it.size <= 8

// `subject` is its last commit's, and `news` is the hash that stands for its work.
data Landed { subject: Text, news: Text, reverts: Int? }

// Every request has the same title and branch, so that only its number tells it apart.
fn played(steps: [Step]) -> (Text, List<Landed>) {
  var trunk = Trunk {}, landed = List<Landed>()
  for at, step in steps {
    target = step.reverts.map(choice => Int(choice) % (at + 1) - 1)
    var title: Text = "feat: add tags", body = ""
    if target is some(earlier) {
      title = "Revert \"{landed.get(earlier)?.subject else "feat: add tags"}\""
      body = "\n\nThis reverts merge request !{earlier + 20}"
    }

    number = at + 20
    branch = trunk.push("{title}{body}")
    is_described = step.has_description or step.landing != :merged
    description = if is_described { title + body } else { title }
    merge = Host.gitlab.merge_message(number, description, source: "patch-1")
    message = match step.landing {
      :merged | :merged_without_commits => merge
      :squashed => "{title} (!{number}){body}"
      :squashed_with_footer => "{title}{body}\n\nSee merge request acme/app!{number}"
    }

    trunk = match step.landing {
      :merged => trunk.merge_as(branch, message)
      :merged_without_commits => trunk.merge_as(Trunk { ..branch, log: trunk.log }, message)
      else => trunk.push(message)
    }

    news = if step.landing == :merged { branch.head } else { trunk.head }
    landed.push(Landed { subject: message.cut('\n').0, news: "{news}", reverts: target })
  }

  (trunk.log, landed)
}

fn is_in_effect(landed: [Landed], at: Int) -> Bool {
  for later in at + 1..landed.size {
    if landed[later].reverts == at and is_in_effect(landed, later) { return false }
  }

  true
}

test "however alike the requests are, just those that no standing revert numbers survive" (
  steps: Steps,
) {
  (log, landed) = played(steps)
  history = history_of(log)
  asked = doubts.find(history, Choices {}).map(doubt => doubt.at)
  for place, request in landed {
    at = history.messages.find_where(it => it.hash == request.news) else panic("it's in the log")
    is_news = is_in_effect(landed, place) and request.reverts is none | some(-1)
    expect history.survives_reverts(at) == is_news
    expect asked.has(at) == (is_news and request.reverts == -1)
  }
}
