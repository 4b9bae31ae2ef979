// Finds, in one log, those of the maintainer's choices that decide how it's grouped. Most edits
// change none of them, and then the groups aren't worked out again.
import ./choices { Choices }
import ./history { History }

pub data ByHand {
  // The merges of the requests whose titles she has reworded.
  reworded: Set<Int> = Set(),
}

pub fn ByHand.new(history: History, choices: Choices) -> ByHand {
  var found = ByHand {}
  for at, message in history.messages {
    if message.request_title is not none and choices.edit_for(message).wording != "" {
      found.reworded.add(at)
    }
  }

  found
}
