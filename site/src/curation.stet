// What the maintainer can do to a whole entry. Each is kept as edits to the entry's messages.
import unicode

import ./choices { Anchor, Choices, Edit, Placing, Visibility }
import ./entries { Entry }
import ./groups { Groups }
import ./kinds { Heading }
import ./messages { Message }
import ./release { Release }

fn current(choices: Choices, message: Message) -> Edit {
  choices.edit_for(message).in_force(message)
}

fn revise(edit choices: Choices, message: Message, change: Edit) {
  choices.set_edit(message, Edit { ..change, is_for_title: message.is_folded() })
}

pub fn set_visibility(edit choices: Choices, message: Message, visibility: Visibility) {
  revise(edit choices, message, Edit { ..current(choices, message), visibility })
}

// Every member is hidden, since any one that she has worked on would keep the entry in the notes.
pub fn hide(edit choices: Choices, messages: [Message], entry: Entry) {
  for at in entry.members { set_visibility(edit choices, messages[at], :hidden) }
}

pub fn bring_back(edit choices: Choices, messages: [Message], lead: Int, members: [Int]) {
  for at in members {
    if choices.edit_for(messages[at]).visibility == :hidden {
      set_visibility(edit choices, messages[at], :automatic)
    }
  }

  set_visibility(edit choices, messages[lead], :shown)
}

// Only the lead keeps a heading. One that's left on another member could hold the entry in place.
pub fn move(edit choices: Choices, groups: Groups, entry: Entry, heading: Heading) {
  messages = groups.messages
  for at in entry.members {
    if groups.by_hand.folds.get(at) is some(fold) { choices.placings[fold.index].is_moved = true }
    choices.set_edit(messages[at], Edit { ..choices.edit_for(messages[at]), heading: none })
  }

  lead = messages[entry.lead]
  revise(edit choices, lead, Edit { ..current(choices, lead), heading })
}

// Every member is placed, so that the rest stay folded whatever becomes of one of them.
pub fn fold(edit choices: Choices, groups: Groups, entry: Entry, into: Int) {
  target = groups.messages[into]

  // An earlier fold into reverted work may be all that has kept a follow-up in this entry.
  is_brought_back = target.is_bare_merge()
    or entry.members.any(at => groups.exceptions.borrowed.has(at))
    or (entry.members + [into]).any(at => groups.left_behind(at) is not none)
  for at in entry.members {
    choices.place(Placing {
      anchor: Anchor.of(groups.messages[at]),
      is_apart: groups.by_hand.apart.has(at),
      into: Anchor.of(target),
      is_brought_back,
    })
  }

  // To have brought an entry back isn't to have asked for a line under another.
  lead = groups.messages[entry.lead]
  if choices.edit_for(lead).visibility == :shown and not lead.kind().is_news() {
    set_visibility(edit choices, lead, :automatic)
  }
}

pub fn label(entry: Entry) -> Text {
  [entry.lines[0].text, entry.issues.join(", "), entry.heading.title]
    .filter(part => part != "")
    .join(" · ")
}

// The leads of the other entries whose labels have each of the words, in the order of the notes.
pub fn fold_targets(release: Release, entry: Entry, search: Str) -> List<Int> {
  wanted = unicode.lower(search)
  var found = List<(Int, Int)>()
  for other in release.entries {
    text = unicode.lower(label(other))
    is_match = wanted.words().list().all(word => text.contains(word))
    if other.lead != entry.lead and is_match { found.push((Int(other.heading), other.lead)) }
  }

  found.sorted().map(((_, lead)) => lead)
}

pub fn split(edit choices: Choices, groups: Groups, at: Int) {
  message = groups.messages[at]
  choices.place(Placing { anchor: Anchor.of(message), is_apart: true })
  for commit, merge in groups.request_folds.owners {
    if merge == at and groups.by_hand.folds.has(commit) {
      choices.place(Placing { anchor: Anchor.of(groups.messages[commit]) })
    }
  }

  // A bare merge has to be asked for, and a line that she folded away mustn't hide the new entry.
  if message.is_bare_merge() {
    set_visibility(edit choices, message, :shown)
  } else if choices.edit_for(message).visibility == :hidden {
    set_visibility(edit choices, message, :automatic)
  }
}

pub fn restore_wording(edit choices: Choices, messages: [Message], entry: Entry) {
  for line in entry.lines {
    choices.reword(messages[line.at], "")
    choices.advise(messages[line.advice_at], "")
  }
}
