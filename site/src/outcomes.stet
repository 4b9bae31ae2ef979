// Says in a reader's words what became of each message.
import ./groups { Groups }
import ./kinds { Kind }
import ./release { Fate, Omission, Release }

// The cases are in the order of the stages.
pub table Outcome | label: Str  | explanation: Str {
  canceled        | "Canceled"  | "reverted work and repeats"
  folded          | "Folded"    | "into related entries"
  hidden          | "Hidden"    | "chores and filters"
  announced       | "Announced" | "sorted under headings"
}

pub fn of(fate: Fate, at: Int) -> Outcome {
  match fate {
    :announced(lead) => if lead == at { :announced } else { :folded }
    :omitted(
      :repeats(_) | :reverted(_) | :all_reverted | :nothing_to_fold | :reversal | :stranded(_)
    ) => :canceled
    :omitted(:chore(_) | :muted(_) | :hidden) => :hidden
  }
}

pub fn count(release: Release, outcome: Outcome) -> Int {
  var found = 0
  for at, fate in release.fates {
    if of(fate, at) == outcome { found += 1 }
  }

  found
}

// A message is cited by its hash, or else by its line in the pasted text.
pub fn citation(groups: Groups, at: Int) -> Text {
  message = groups.messages[at]
  if message.hash.is_empty() { "line {message.line}" } else { message.hash.first_bytes(7) }
}

// It's shown by its subject in the log, even if it's a merge that now reads as its request's title.
pub fn traced_subject(groups: Groups, at: Int) -> Text { groups.before_folding(at).text }

fn omission_text(groups: Groups, at: Int, reason: Omission) -> Text {
  history = groups.history
  undone = history.reverts[at].map(other => citation(groups, other)).join(", ")
  match reason {
    :repeats(first) => "Repeats line {groups.messages[first].line}"
    :reverted(revert) => "Reverted by {citation(groups, revert)}"
    :all_reverted => "All that it brought in was reverted"
    :nothing_to_fold => "It has no work left to announce"
    :reversal if history.reverts[at].all(other => history.is_reversal(other)) =>
      "Undoes the revert in {undone}"
    :reversal => "Reverts {undone}"
    :stranded(change) => "Follows up {citation(groups, change)}, which was reverted"
    :chore(kind) => "Routine: {kind.label}"
    :muted(phrase) => "Muted by “{phrase}”"
    :hidden => "You hid it"
  }
}

// What folded a message into its entry, unless that's just what the two have in common.
fn folded_by(groups: Groups, at: Int) -> Text {
  if groups.is_folded_by_hand(at) { return ", folded by you" }
  merge = groups.request_folds.owners.get(at) else return ""
  ", folded by request {groups.messages[merge].request.number}"
}

// The entry that a message is in, or else the reason that it's left out.
pub fn explain(groups: Groups, release: Release, at: Int) -> Text {
  match release.fates[at] {
    :announced(lead) => {
      entry = release.led_by(lead) else panic("an announced message has an entry")
      "{entry.heading.title} › {entry.lines[0].text}{folded_by(groups, at)}"
    }
    :omitted(reason) => {
      lead = groups.lead_of[at]
      along = if lead == at { "" } else { ", along with {citation(groups, lead)}" }
      omission_text(groups, at, reason) + along
    }
  }
}

// Only a filter's work can be overruled. What has been reverted stays out.
pub fn can_bring_back(fate: Fate) -> Bool {
  fate is :omitted(:stranded(_) | :chore(_) | :muted(_) | :hidden)
}

// The number of messages that this kind of chore's filter covers.
pub fn count_chores(groups: Groups, kind: Kind) -> Int {
  var found = 0
  for at, lead in groups.lead_of {
    message = groups.messages[lead]
    is_in_play = groups.survives(at) and groups.left_behind(at) is none
    is_routine = message.is_routine() and groups.messages[at].is_routine()
    if is_in_play and is_routine and message.kind() == kind { found += 1 }
  }

  found
}
