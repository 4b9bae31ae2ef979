// Plays out any mix of commits, requests, reverts and her choices, and checks each fold and split
// against what the page showed just before it.
import json

import ./log_helpers { Prefix, Trunk, revert_at, without_parents }
import ./stage_helpers { Stages, rows }

type Drawn = Prefix where it is :plain | :feature | :fix | :removal | :docs | :breaking_chore

// There are few of each, so that changes often share one. The issue 0 is none.
type Few = Int where 0 <= it <= 3
data Work { prefix: Drawn, topic: Few, issue: Few }
type Branch = List<Work> where 1 <= it.size <= 3
type Commit = push(Work) | merge(Work, Branch) | revert(choice: u8)
type Commits = List<Commit> where it.size <= 8

type Act =
  | add(Commit)
  | fold(entry: u8, into: u8)
  | split(entry: u8, member: u8)
  | move(entry: u8, heading: Heading)
  | reword(entry: u8)
  | bring_back(choice: u8)

type Acts = List<Act> where it.size <= 14

fn Work.subject(self) -> Text {
  "{@prefix.text}part {@topic}{if @issue == 0 { "" } else { " (#{@issue})" }}"
}

fn with_commit(trunk: Trunk, commit: Commit) -> Trunk {
  size = trunk.size()
  match commit {
    :push(work) => trunk.push(work.subject())
    :merge(title, commits) => {
      var branch = copy trunk
      for work in commits { branch = branch.push(work.subject()) }
      trunk.merge_branch(branch, 10 + size, title.subject())
    }
    :revert(choice) => trunk.push(revert_at(1 + Int(choice) % max(size, 1)))
  }
}

fn entry_at(stages: Stages, choice: u8) -> Entry? {
  try stages.distilled.entries.get(Int(choice) % max(stages.distilled.entries.size, 1))
}

fn expect_folded(
  before: Stages,
  after: Stages,
  entry: Entry,
  chosen: Entry,
  was_brought_back: Bool,
) {
  joined = after.distilled.led_by(chosen.lead) else panic("the chosen entry stays")
  expect joined.lines[0].text == chosen.lines[0].text
  expect joined.heading == if entry.heading == :breaking { :breaking } else { chosen.heading }
  expect joined.members == (entry.members + chosen.members).sorted()
  expect (entry.issues + chosen.issues).all(issue => joined.issues.has(issue))
  expect Int(after.suggestion.bump) >= Int(before.suggestion.bump)

  // Other commits with the lead's subject may have borrowed her bringing it back, which has ended.
  messages = before.groups.messages
  is_twin = messages.map(it => was_brought_back and it.signature == messages[entry.lead].signature)
  expect after.distilled.entries.filter(
    other => other != joined and not other.members.any(at => is_twin[at])
  )
    == before.distilled.entries.filter(
      other => other != entry and other != chosen and not other.members.any(at => is_twin[at])
    )
}

fn expect_split(before: Stages, after: Stages, choices: Choices, at: Int) {
  own = after.distilled.led_by(at) else panic("it has an entry")
  message = after.groups.messages[at]

  // What she has folded into this very message comes with it, and so do a request's commits.
  if message.is_folded() or after.groups.folds.values().has(at) { return }
  expect own.members == [at] and own.issues == message.cited_issues()
  expect own.heading
    == if message.is_breaking {
      :breaking
    } else {
      choices.edit_for(message).heading else message.kind().heading
    }

  expect before.suggestion.bump != :major or after.suggestion.bump == :major
}

fn expect_rules_kept(now: Stages) {
  history = now.groups.history
  for at, fate in now.distilled.fates {
    holders = now.distilled.entries.filter(entry => entry.members.has(at))
    expect holders.size == if fate is :announced(_) { 1 } else { 0 }
    if history.reverted_by[at] is not none { expect holders.is_empty() }
    if history.survives_reverts(at) and history.messages[at].is_breaking {
      expect holders.map(entry => entry.heading) == [:breaking] and now.suggestion.bump == :major
    }
  }
}

test "each fold and split does just what it says" (commits: Commits, acts: Acts) {
  var trunk = Trunk {}, choices = Choices {}
  for commit in commits { trunk = with_commit(trunk, commit) }
  for step, act in acts {
    before = Stages(trunk.log, choices)
    groups = before.groups
    match act {
      :add(commit) => trunk = with_commit(trunk, commit)
      :fold(from, into) => {
        (some(entry), some(chosen)) = (entry_at(before, from), entry_at(before, into)) else continue
        if entry == chosen { continue }
        was_brought_back = choices.edit_for(groups.messages[entry.lead]).visibility == :shown
        fold(edit choices, groups, entry, chosen.lead)
        expect_folded(before, Stages(trunk.log, choices), entry, chosen, was_brought_back)
      }
      :split(choice, member) => {
        entry = entry_at(before, choice) else continue
        at = entry.members[Int(member) % entry.members.size]
        if at == entry.lead { continue }
        split(edit choices, groups, at)
        expect_split(before, Stages(trunk.log, choices), choices, at)
      }
      :move(choice, heading) =>
        move(edit choices, groups, entry_at(before, choice) else continue, heading)
      :reword(choice) => choices.reword(
        groups.messages[(entry_at(before, choice) else continue).lead],
        "Words {step}",
      )
      :bring_back(choice) => {
        lead = groups.lead_of.get(Int(choice) % max(groups.lead_of.size, 1)) else continue
        bring_back(edit choices, groups.messages, lead, groups.members()[lead])
      }
    }

    expect_rules_kept(Stages(trunk.log, choices))
  }
}

test "with no reverts, folding requests never lowers the bump" (commits: Commits) {
  var trunk = Trunk {}
  for commit in commits {
    if commit is not :revert(_) { trunk = with_commit(trunk, commit) }
  }

  unfolded = Stages(without_parents(trunk.log))
  expect Int(Stages(trunk.log).suggestion.bump) >= Int(unfolded.suggestion.bump)
}

test "choices that were saved before there were folds still open, with her wording" {
  saved =
    `{"edits":[{"anchor":{"hash":"1000001","signature":"0 fix: colors","issues":[],"advice":""},`
      + `"change":{"wording":"True colors","advice":"","heading":null,"visibility":"automatic",`
      + `"reverts":null,"is_checked":false}}],"shown_chores":[],"muted":"","version":"1.4.2"}`
  log = Trunk {}.merge(10, "feat: tags", ["fix: colors"]).log
  expect rows(log, choices: json.decode<Choices>(saved))
    == ["New features", "- Tags (#10)", "  - True colors"]
}
