// Finds, in one log, those of the maintainer's choices that decide how it's grouped. Most edits
// change none of them, and then the groups aren't worked out again.
import ./choices { Anchor, Choices, Placing }
import ./history { History }

// `index` is the place in her list of the placing that this comes from.
pub data Fold { into: Int, index: Int, is_brought_back: Bool, is_moved: Bool }

pub data ByHand {
  // The merges of the requests whose titles she has reworded.
  reworded: Set<Int> = Set(),
  // The messages that she has split off.
  apart: Set<Int> = Set(),
  // Those that she has folded into another message of this log, with the latest last.
  folds: Map<Int, Fold> = Map(),
}

// She has taken this commit out of its request, by splitting it off or by folding it elsewhere.
pub fn ByHand.has_taken_out(self, commit: Int, merge: Int) -> Bool {
  @apart.has(commit) or (@folds.get(commit) is some(own) and @folds.get(merge)?.into != own.into)
}

// The messages that an anchor means. Others with its subject only stand in once its own commit is
// gone, as after a rebase, or in a new try after a revert. With no survivor, it means what's left.
fn meant_by(history: History, anchor: Anchor) -> List<Int> {
  var alike = List<Int>()
  for at, message in history.messages {
    if history.copy_of[at] is none and anchor.fits(message) { alike.push(at) }
  }

  own = alike.filter(at => anchor.is_of(history.messages[at]))
  later = alike.filter(at => own.all(gone => gone < at))
  for found in [own, later] {
    if found.any(at => history.survives_reverts(at)) {
      return found.filter(at => history.survives_reverts(at))
    }
  }

  if own.is_empty() { alike } else { own }
}

// For each message, the place in her list of the latest placing that means it. One that was made
// for another commit doesn't override the message's own.
fn deciding(history: History, choices: Choices) -> Map<Int, Int> {
  var found = Map<Int, Int>()
  for index, placing in choices.placings {
    for at in meant_by(history, placing.anchor) {
      message = history.messages[at]
      has_own = found.get(at) is some(earlier) and choices.placings[earlier].anchor.is_of(message)
      if placing.anchor.is_of(message) or not has_own { found[at] = index }
    }
  }

  found
}

pub fn ByHand.new(history: History, choices: Choices) -> ByHand {
  var found = ByHand {}
  for at, message in history.messages {
    if message.request.title() is not none and choices.edit_for(message).wording != "" {
      found.reworded.add(at)
    }
  }

  decided = deciding(history, choices)
  for at in decided.keys().sorted_by(at => decided[at]) {
    index = decided[at]
    Placing { is_apart, into: target, is_brought_back, is_moved, .. } = choices.placings[index]
    if is_apart { found.apart.add(at) }
    into = meant_by(history, target else continue).last() else continue
    if into != at {
      found.folds[at] = Fold { into, index, is_brought_back, is_moved }
    }
  }

  found
}
