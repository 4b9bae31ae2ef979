// The maintainer's pairing of a revert with a change by hand. It's put into the messages before the
// history is made from them.
import ./choices { Anchor, Choices, Edit }
import ./hashes
import ./history { History }
import ./messages { Message }

// For the line of each revert that she has paired, the lines of the change that she chose.
pub fn paired_lines(pasted: [Message], choices: Choices) -> Map<Int, List<Int>> {
  var found = Map<Int, List<Int>>()
  for revert in pasted {
    if not revert.says_it_reverts() { continue }
    anchor = choices.edit_for(revert).reverts else continue
    by_hash = pasted.filter(change => hashes.are_same(change.hash, anchor.hash))
    changes = if by_hash.is_empty() {
      pasted.filter(change => anchor.fits(change))
    } else {
      by_hash
    }

    found[revert.line] = changes.map(change => change.line)
  }

  found
}

pub fn with_pairs(pasted: [Message], pairs: Map<Int, List<Int>>) -> List<Message> {
  // Pairing loses no message, and changes nothing else in one.
  claim result.size == pasted.size
  claim every at, message in pasted {
    identical(result[at], Message { ..message, paired_lines: result[at].paired_lines })
      and result[at].paired_lines == (pairs.get(message.line) else [])
  }

  pasted.map(message => Message { ..message, paired_lines: pairs.get(message.line) else [] })
}

// The changes that a revert could be paired with, and that have each of the words. Those that it
// has canceled come first, and then the survivors.
pub fn candidates(history: History, revert: Int, search: Str) -> List<Int> {
  wanted = search.lower_ascii()
  canceled = Set.of(history.canceled_by(revert))
  var found = List<Int>()
  for at, message in reverse history.messages {
    title = message.request.title()?.text else ""
    text = "{message.hash} {message.text} {title}".lower_ascii()
    is_match = wanted.words().list().all(word => text.contains(word))
    if at != revert and (history.survives_reverts(at) or canceled.has(at)) and is_match {
      found.push(at)
    }
  }

  found.sorted_by(at => not canceled.has(at))
}

// What to remember of the change that she picks. If it was tried twice, a log with no dates may not
// show which try was reverted already. Then she means the one that's left, whichever its hash is.
pub fn anchor_for(history: History, revert: Int, change: Int) -> Anchor {
  message = history.messages[change]
  by_subject = Anchor { ..Anchor.of(message), hash: "" }
  if message.date is not none { return Anchor.of(message) }
  for at, other in history.messages {
    is_taken = history.reverted_by[at] is some(taker) and taker != revert
    if is_taken and by_subject.fits(other) { return by_subject }
  }

  Anchor.of(message)
}

pub fn pair(edit choices: Choices, revert: Message, change: Anchor?) {
  choices.set_edit(revert, Edit { ..choices.edit_for(revert), reverts: change })
}
