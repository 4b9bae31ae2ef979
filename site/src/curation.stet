// What the maintainer can do to a whole entry. Each is kept as edits to the entry's messages.
import ./choices { Anchor, Choices, Edit, Placing, Visibility }
import ./entries { Entry }
import ./groups { Groups }
import ./kinds { Heading }
import ./messages { Message }

fn current(choices: Choices, message: Message) -> Edit { choices.edit_for(message).in_force(message) }

fn revise(edit choices: Choices, message: Message, change: Edit) {
  choices.set_edit(message, Edit { ..change, is_for_title: message.is_folded() })
}

pub fn set_visibility(edit choices: Choices, message: Message, visibility: Visibility) {
  revise(edit choices, message, Edit { ..current(choices, message), visibility })
}

// Every member is hidden, since any one that she has worked on would keep the entry in the notes.
pub fn hide(edit choices: Choices, messages: [Message], entry: Entry) {
  for at in entry.members { set_visibility(edit choices, messages[at], :hidden) }
}

pub fn bring_back(edit choices: Choices, messages: [Message], lead: Int, members: [Int]) {
  for at in members {
    if choices.edit_for(messages[at]).visibility == :hidden {
      set_visibility(edit choices, messages[at], :automatic)
    }
  }

  set_visibility(edit choices, messages[lead], :shown)
}

// Only the lead keeps a heading. One that's left on another member could hold the entry in place.
pub fn move(edit choices: Choices, messages: [Message], entry: Entry, heading: Heading) {
  for at in entry.members {
    choices.set_edit(messages[at], Edit { ..choices.edit_for(messages[at]), heading: none })
  }

  lead = messages[entry.lead]
  revise(edit choices, lead, Edit { ..current(choices, lead), heading })
}

pub fn split(edit choices: Choices, groups: Groups, at: Int) {
  message = groups.messages[at]
  choices.place(Placing { anchor: Anchor.of(message), is_apart: true })

  // A bare merge has to be asked for, and a line that she folded away mustn't hide the new entry.
  if message.is_bare_merge() {
    set_visibility(edit choices, message, :shown)
  } else if choices.edit_for(message).visibility == :hidden {
    set_visibility(edit choices, message, :automatic)
  }
}

pub fn restore_wording(edit choices: Choices, messages: [Message], entry: Entry) {
  for line in entry.lines {
    choices.reword(messages[line.at], "")
    choices.advise(messages[line.advice_at], "")
  }
}
