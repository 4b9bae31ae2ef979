// Works out which messages a revert is talking about.
import ./hashes
import ./merges { Graph }
import ./messages { Message }
import ./subject { Subject }

// The ways that a revert can name a change, from the surest to the least sure.
pub type Clue = paired | hash | subject | topic | number

// The positions of the messages that fit a revert's surest clue.
pub data Named { clue: Clue, positions: List<Int> }

const filler: List<Text> = ["pr", "pull", "request", "changes", "for", "from", "in", "and", "issue"]

fn are_compatible(a: Str, b: Str) -> Bool { a.is_empty() or b.is_empty() or a == b }

// A revert written by hand often leaves out the prefix or the references.
pub fn read_alike(a: Subject, b: Subject) -> Bool {
  a.words == b.words
    and are_compatible(a.label, b.label)
    and (a.issues.all(issue => b.issues.has(issue)) or b.issues.all(issue => a.issues.has(issue)))
}

// "Revert dark mode" is about "Add dark mode". The number after a revert that has no quotes may be
// its own, so "Revert dark mode (#13)" is about "Dark mode (#12)".
fn is_topic_of(revert: Subject, change: Subject, is_quoted: Bool) -> Bool {
  not revert.words.is_empty()
    and not change.words.is_empty()
    and (change.words[1..] == revert.words or (change.words == revert.words and not is_quoted))
    and are_compatible(revert.label, change.label)
}

fn reverses(said: Subject, other: Subject) -> Bool {
  said.depth > 0
    and said.takes_away() != other.takes_away()
    and said.is_fixup == other.is_fixup
    and not said.words.is_empty()
    and read_alike(said, other)
}

// A quote with a prefix that the title lacks is of some commit, and not of the request.
pub fn quotes_title(revert: Message, merge: Message) -> Bool {
  merge.request_title is some(title)
    and reverses(revert.subject, title)
    and (revert.subject.label.is_empty() or revert.subject.label == title.label)
}

fn fits(clue: Clue, revert: Message, change: Message) -> Bool {
  (said, other) = (revert.subject, change.subject)
  is_loose = said.depth == 1 and other.depth == 0 and revert.reverted_hashes.is_empty()
  match clue {
    :paired => revert.paired_lines.has(change.line)
    :hash => revert.reverted_hashes.any(hash => hashes.are_same(hash, change.hash))
    :subject => reverses(said, other) or quotes_title(revert, change)
    :topic => is_loose and is_topic_of(said, other, revert.text.has('"'))
    :number => is_loose
      and said.words.all(word => filler.has(word))
      and said.issues.any(issue => change.issues.has(issue))
  }
}

// This is none if the message at that position isn't a revert, or names nothing in the log.
pub fn named_by(messages: [Message], graph: Graph, at: Int) -> Named? {
  revert = messages[at]
  if revert.subject.depth == 0 and revert.reverted_hashes.is_empty() { return none }

  // A request that was made after the revert is a new try, unless she pairs them herself.
  is_about_request = messages.any(merge => quotes_title(revert, merge))
  later = Set.of(if is_about_request { graph.descendants(at) } else { [] })
  for clue in Clue.all {
    var positions = List<Int>()
    for position, change in messages {
      if position == at or not fits(clue, revert, change) { continue }
      if clue == :paired or not later.has(position) { positions.push(position) }
    }

    if not positions.is_empty() { return Named { clue, positions } }
  }

  none
}
