// The last stages, which hide what's routine and decide every message's fate. `distill` claims
// what the notes have and lack: no reverted change, a line for each breaking one, one true fate for
// each message, and her wording.
import ./choices { Choices, Edit }
import ./entries { Entry }
import ./follow_ups
import ./groups { Groups }
import ./history { History, is_news_anyway }
import ./kinds { Heading, Kind }
import ./links
import ./messages { Message }
import ./version

// Why a message is left out. A number is another message's position.
pub type Omission =
  | repeats(Int)
  | reverted(by: Int)
  | all_reverted
  | nothing_to_fold
  | reversal
  | stranded(after: Int)
  | chore(Kind)
  | muted(phrase: Text)
  | hidden

pub type Fate = announced(lead: Int) | omitted(Omission)

pub data Release {
  // One for each message.
  fates: List<Fate>,
  // Oldest first.
  entries: List<Entry>,
}

pub fn Release.under(self, heading: Heading) -> List<Entry> {
  claim every entry in @entries { result.has(entry) == (entry.heading == heading) }

  @entries.filter(entry => entry.heading == heading)
}

pub fn Release.led_by(self, lead: Int) -> read Entry? {
  entry = try @entries.get(@entries.partition_point(entry => entry.lead < lead))
  if entry.lead == lead { entry } else { none }
}

// The message is in an entry under "Breaking changes", where a line warns of it.
pub spec fn Release.warns_of(self, groups: Groups, choices: Choices, at: Int) -> Bool {
  0 <= at < groups.messages.size and any entry in @entries {
    change = choices.edit_for(groups.messages[at])
    entry.heading == :breaking
      and entry.members.has(at)
      and entry.lines.any(
        line => entries.warns_of(line, groups.messages, entry.members, at, change)
      )
  }
}

// What each reason means. The last three are filters, which go by the lead of the message's group.
pub spec fn is_true_reason(groups: Groups, choices: Choices, at: Int, reason: Omission) -> Bool {
  (history, messages) = (groups.history, groups.messages)
  (message, lead) = (messages[at], messages[groups.lead_of[at]])
  match reason {
    :repeats(first) =>
      0 <= first < at and links.are_copies(history.messages[first], history.messages[at])
    :reverted(revert) => at < revert < messages.size
      and history.reverts[revert].has(at)
      and history.reverted_by[revert] is none
    :all_reverted => history.marked_branches.has(at) and history.is_all_reverted(at)
    :nothing_to_fold => groups.request_folds.nothing_to_fold.has(at)
    :reversal => not is_news_anyway(message)
      and not history.reverts[at].is_empty()
      and history.reverts[at].all(target => history.reverted_by[target] is not none)
    :stranded(change) => follow_ups.is_left_behind(
      history, groups.exceptions.borrowed, groups.stranded, at, change,
    )
      or (groups.request_folds.owners.get(at) is some(merge)
        and follow_ups.is_left_behind(
          history, groups.exceptions.borrowed, groups.stranded, merge, change,
        ))
    :chore(kind) =>
      message.is_routine() and lead.kind() == kind and not choices.shown_chores.has(kind)
    :muted(phrase) => choices.muted_in(lead) == phrase
    :hidden => choices.edit_for(lead).visibility == :hidden
  }
}

// The maintainer has shown that she wants this change in the notes.
fn is_wanted(change: Edit) -> Bool {
  change.visibility == :shown
    or (change.visibility == :automatic and (change.wording != "" or change.heading is not none))
}

// Why the group that this message leads is left out, if it is.
fn omission(
  groups: Groups,
  choices: Choices,
  edits: [Edit],
  lead: Int,
  members: [Int],
) -> Omission? {
  proved require every at in members {
    0 <= at < groups.messages.size and groups.lead_of[at] == lead
  }

  claim every at in members {
    if result is some(reason) and reason != :hidden { is_true_reason(groups, choices, at, reason) }
  }

  claim if result == :hidden { edits[lead].visibility == :hidden }
  claim if result is none { groups.survives(lead) }
  claim if groups.survives(lead) and result is not none {
    every at in members {
      0 <= at < groups.messages.size
        and at < edits.size
        and not entries.is_breaking(groups.messages[at], edits[at])
        and not edits[at].keeps_wording()
    }
  }

  (history, messages) = (groups.history, groups.messages)
  if history.copy_of[lead] is some(first) { return :repeats(first) }
  if history.reverted_by[lead] is some(revert) { return :reverted(revert) }
  if history.all_reverted.has(lead) { return :all_reverted }
  if history.is_reversal(lead) { return :reversal }
  if groups.request_folds.nothing_to_fold.has(lead) { return :nothing_to_fold }

  // Every filter is below this line.
  if members.any(at => entries.is_breaking(messages[at], edits[at])) { return none }
  if members.any(at => is_wanted(edits[at])) { return none }
  if edits[lead].visibility == :hidden { return :hidden }
  if groups.left_behind(lead) is some(change)
      and members.all(at => groups.left_behind(at) == change) {
    return :stranded(change)
  }

  if groups.is_split(lead) { return none }
  kind = messages[lead].kind()
  is_all_routine = messages[lead].is_routine() and members.all(at => messages[at].is_routine())
  if is_all_routine and not choices.shown_chores.has(kind) { return :chore(kind) }
  :muted(try choices.muted_in(messages[lead]))
}

// A muted message gets no line under another's entry, unless she has asked for it.
fn with_muting(choices: Choices, message: Message, change: Edit) -> Edit {
  claim result.wording == change.wording and result.keeps_wording() == change.keeps_wording()
  claim result.heading == change.heading
  claim if choices.muted_in(message) is none { result == change }

  if is_wanted(change) or choices.muted_in(message) is none { return change }
  Edit { ..change, visibility: :hidden }
}

fn announced_leads(lead_of: [Int], omissions: [Omission?]) -> List<Int> {
  proved require omissions.size == lead_of.size
  claim every at in result {
    0 <= at < lead_of.size and lead_of[at] == at and omissions[at] is none
  }

  claim every at in 0..lead_of.size {
    if lead_of[at] == at and omissions[at] is none { result.has(at) }
  }

  claim every later in 0..result.size {
    every earlier in 0..later { result[earlier] < result[later] }
  }

  var leads = List<Int>()
  for at, lead in lead_of {
    if lead == at and omissions[at] is none { leads.push(at) }
  }

  leads
}

pub fn distill(groups: Groups, choices: Choices) -> Release {
  spec history = groups.history
  spec messages = groups.messages

  // A reverted change is never announced: no entry stands for it, and no line speaks for it.
  claim every entry in result.entries {
    every at in entry.members {
      history.reverted_by[at] is none and not history.all_reverted.has(at) and groups.survives(at)
    }
  }

  claim every entry in result.entries {
    every line in entry.lines { entry.members.has(line.at) }
  }

  // A surviving breaking change has a line under "Breaking changes", whatever the filters are.
  // That goes for one that she has marked herself, too.
  claim every at in 0..messages.size {
    if groups.survives(at) and choices.counts_as_breaking(messages[at]) {
      result.warns_of(groups, choices, at)
    }
  }

  // No entry is under that heading without such a change.
  claim every entry in result.entries {
    if entry.heading == :breaking {
      any at in entry.members { choices.counts_as_breaking(messages[at]) }
    }
  }

  // Every message has one fate. It's in the entry that its fate names, once, and in no other.
  claim result.fates.size == messages.size
  claim every at in 0..messages.size {
    if result.fates[at] is :announced(lead) {
      any entry in result.entries {
        entry.lead == lead and entry.members.count(member => member == at) == 1
      }
    }
  }

  claim every entry in result.entries {
    every at in entry.members { result.fates[at] == :announced(entry.lead) }
  }

  claim every later in 0..result.entries.size {
    every earlier in 0..later { result.entries[earlier].lead < result.entries[later].lead }
  }

  // A reason for leaving a message out is a true one.
  claim every at in 0..messages.size {
    if result.fates[at] is :omitted(reason) { is_true_reason(groups, choices, at, reason) }
  }

  // Unless she hides or mutes something, only chores and what's been canceled are left out.
  claim if choices.muted == "" and choices.edits.all(saved => saved.change.visibility != :hidden) {
    every at, message in messages {
      if groups.survives(at) and not message.is_routine() and groups.left_behind(at) is none {
        result.fates[at] is :announced(_)
      }
    }
  }

  // Each line has the wording that she gave to its own message, or else that message's words.
  claim every entry in result.entries {
    every line in entry.lines {
      line.text == entries.words_for(messages[line.at], choices.edit_for(messages[line.at]))
    }
  }

  // Whatever else the log holds, a surviving change has her wording in its own entry, unless she
  // hid it herself. Members that read just the same share a line.
  claim every at in 0..messages.size {
    change = choices.edit_for(messages[at])
    if groups.survives(at) and change.wording != "" and change.visibility != :hidden {
      any entry in result.entries {
        entry.members.has(at) and entry.lines.any(line => line.text == change.wording)
      }
    }
  }

  // News is never folded away into another's line, unless she hid or muted it.
  claim every entry in result.entries {
    every at in entry.members {
      (message, change) = (messages[at], choices.edit_for(messages[at]))
      if message.kind().is_news()
          and change.visibility != :hidden
          and choices.muted_in(message) is none {
        entry.lines.any(line => entries.says(messages, line, message, change))
      }
    }
  }

  edits = groups.messages.map(message => choices.edit_for(message).in_force(message))
  members = groups.members()
  omissions =
    List.filled_by(members.size, lead => omission(groups, choices, edits, lead, members[lead]))

  leads = announced_leads(groups.lead_of, omissions)
  line_edits =
    List.filled_by(edits.size, at => with_muting(choices, groups.messages[at], edits[at]))
  found =
    leads.map(lead => Entry(groups.messages, line_edits, groups.own_lead_of, lead, members[lead]))
  fates = groups.lead_of.map(lead => match omissions[lead] {
    some(reason) => Fate.omitted(reason)
    none => Fate.announced(lead)
  })

  // Each entry is a group that isn't omitted.
  prove messages.size == history.messages.size and fates.size == messages.size
  prove every entry in found {
    0 <= entry.lead < messages.size
      and omissions[entry.lead] is none
      and every at in entry.members { 0 <= at < messages.size and groups.lead_of[at] == entry.lead }
  }

  prove every entry in found {
    every line in entry.lines { entry.members.has(line.at) and 0 <= line.at < messages.size }
  }

  // Neither waiting nor muting changes a message's words or its mark.
  prove every at, message in messages {
    line_edits[at].wording == choices.edit_for(message).wording
      and entries.is_breaking(message, edits[at]) == choices.counts_as_breaking(message)
      and entries.is_breaking(message, line_edits[at]) == choices.counts_as_breaking(message)
  }

  prove every entry in found {
    every at in entry.members {
      entries.speak_for(entry.lines, messages, entry.members, at, line_edits[at])
        and (if choices.counts_as_breaking(messages[at]) { entry.heading == :breaking })
    }
  }

  // Each message is a member of its lead's group, and that has an entry unless it's omitted.
  prove every at in 0..messages.size { members[groups.lead_of[at]].has(at) }
  prove every lead in groups.lead_of {
    if omissions[lead] is none { leads.has(lead) }
  }

  prove every at in 0..messages.size {
    lead = groups.lead_of[at]
    if omissions[lead] is none {
      any entry in found { entry.lead == lead and entry.members == members[lead] }
    }
  }

  prove every at in 0..messages.size {
    if omissions[groups.lead_of[at]] is none {
      any entry in found {
        entry.members.has(at)
          and entries.speak_for(entry.lines, messages, entry.members, at, line_edits[at])
          and (if choices.counts_as_breaking(messages[at]) { entry.heading == :breaking })
      }
    }
  }

  prove every at in 0..messages.size {
    if groups.survives(at)
        and (choices.counts_as_breaking(messages[at]) or edits[at].keeps_wording()) {
      omissions[groups.lead_of[at]] is none
    }
  }

  prove every at in 0..messages.size {
    if omissions[groups.lead_of[at]] is some(reason) { is_true_reason(groups, choices, at, reason) }
  }

  Release { fates, entries: found }
}

// A surviving pull request that's marked as breaking has a line under "Breaking changes", its own
// or that of a change that it brings, and makes the bump major, whatever the choices are.
pub proof fn announces_marked_request(
  pasted: [Message],
  groups: Groups,
  choices: Choices,
  at: Int,
) {
  spec history = groups.history

  require identical(history, History(pasted))
  require 0 <= at < history.messages.size and history.survives_reverts(at)
  require history.messages[at].request.title() is not none and history.messages[at].is_marked()
  require not history.has_no_news_of_its_own(at)

  claim version.suggest(groups, choices).bump == :major
  claim if distill(groups, choices) returns distilled {
    any change in 0..history.messages.size {
      history.messages[change].is_breaking
        and history.survives_reverts(change)
        and (change == at or history.brings(at, change))
        and distilled.warns_of(groups, choices, change)
    }
  }

  // The merge or a change that it brings is a surviving breaking change, which no filter can hide.
  prove history.says_breaking_for(at)
  prove if distill(groups, choices) returns distilled {
    every change, message in history.messages {
      if message.is_breaking and history.survives_reverts(change) {
        groups.survives(change)
          and choices.counts_as_breaking(groups.messages[change])
          and distilled.warns_of(groups, choices, change)
      }
    }
  }
}
