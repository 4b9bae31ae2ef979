// Works out which messages a revert is talking about.
import ./hashes
import ./merges { Graph }
import ./messages { Message }
import ./subject { Subject }

// The ways that a revert can name a change, from the surest to the least sure. `request` is the
// number that GitLab gives in a revert's body, and `number` is any that's in its subject.
pub type Clue = paired | hash | request | subject | topic | number

// The positions of the messages that fit a revert's surest clue.
pub data Named { clue: Clue, positions: List<Int> }

// With no hash to go by, her pairing fits every change that has the subject which she chose.
pub fn Named.means_just_one(self) -> Bool { @clue is :subject | :paired }

// A topic or a number fits all the work on it that isn't dated later, which may take in a new try.
pub fn Named.is_loose(self) -> Bool { @clue is :topic | :number }

const filler: List<Text> = [
  "pr", "mr", "pull", "merge", "request", "changes", "for", "from", "in", "and", "issue",
]

fn are_compatible(a: Str, b: Str) -> Bool { a.is_empty() or b.is_empty() or a == b }

// A revert written by hand often leaves out the prefix or the references.
pub fn read_alike(a: Subject, b: Subject) -> Bool {
  a.words == b.words
    and are_compatible(a.label, b.label)
    and (a.issues.all(issue => b.issues.has(issue)) or b.issues.all(issue => a.issues.has(issue)))
}

// "Revert dark mode" is about "Add dark mode". The number after a revert that has no quotes may be
// its own, so "Revert dark mode (#13)" is about "Dark mode (#12)".
fn is_topic_of(revert: Subject, change: Subject, is_quoted: Bool) -> Bool {
  not revert.words.is_empty()
    and not change.words.is_empty()
    and (change.words[1..] == revert.words or (change.words == revert.words and not is_quoted))
    and are_compatible(revert.label, change.label)
}

fn reverses(said: Subject, other: Subject) -> Bool {
  said.depth > 0
    and said.takes_away() != other.takes_away()
    and said.is_fixup == other.is_fixup
    and not said.words.is_empty()
    and read_alike(said, other)
}

// A quote with a prefix that the title lacks is of some commit, and not of the request.
pub fn quotes_title(revert: Message, merge: Message) -> Bool {
  merge.request.title() is some(title)
    and reverses(revert.subject, title.subject)
    and (revert.subject.label.is_empty() or revert.subject.label == title.subject.label)
}

// Git quotes a merge's own subject, even where the notes go by its request's title.
fn quotes_merge(revert: Message, merge: Message) -> Bool {
  merge.request.form is :without_commits(own, _) and reverses(revert.subject, own)
}

fn quotes(revert: Message, change: Message) -> Bool {
  reverses(revert.subject, change.subject)
    or quotes_title(revert, change)
    or quotes_merge(revert, change)
}

// The subject that a revert is taken to quote, which is a request's title or else the commit's own.
pub fn quoted_subject(revert: Message, change: Message) -> read Subject {
  if change.request.title() is some(title) and quotes_title(revert, change) {
    title.subject
  } else if change.request.form is :without_commits(own, _) and quotes_merge(revert, change) {
    own
  } else {
    change.subject
  }
}

// Of the changes that a quote fits, this is greatest for those with its prefix, mark and issues.
// GitHub's Revert button quotes a title without its number, and a squash then adds the revert's.
pub fn likeness(revert: Message, change: Message) -> (Bool, Bool, Bool) {
  (said, other) = (revert.subject, quoted_subject(revert, change))
  may_lack_number =
    quotes_title(revert, change) or (said.issues.is_empty() and revert.text.ends_with(")"))
  (
    said.label == other.label,
    said.is_breaking == other.is_breaking,
    said.issues == other.issues or may_lack_number,
  )
}

fn fits(clue: Clue, revert: Message, change: Message) -> Bool {
  (said, other) = (revert.subject, change.subject)
  is_later = change.is_later_than(revert)
  is_loose = said.depth == 1 and other.depth == 0 and not revert.cites_reverted() and not is_later

  // A later try only makes up for a revert if it leaves users as they were.
  is_new_break = is_later and change.is_marked() and not said.is_breaking
  match clue {
    :paired => revert.paired_lines.has(change.line)
    :hash => revert.reverted_hashes.any(hash => hashes.are_same(hash, change.hash))
    // Only the quote tells a squashed request from a commit that cites it.
    :request => revert.reverted_requests.has(change.request.number)
      and (change.is_any_merge() or quotes(revert, change))
    // A rebase changes a hash, but never a request's number.
    :subject => revert.reverted_requests.is_empty() and not is_new_break and quotes(revert, change)
    :topic => is_loose and is_topic_of(said, other, revert.text.has('"'))
    :number => is_loose
      and said.words.all(word => filler.has(word))
      and said.issues.any(issue => change.issues.has(issue))
  }
}

pub spec fn is_revert(message: Message) -> Bool {
  message.subject.depth != 0 or message.cites_reverted()
}

// She has paired the revert with this change, or with none, and then it gives the change's hash.
pub spec fn surely_names(revert: Message, change: Message) -> Bool {
  if revert.paired_lines.is_empty() {
    any hash in revert.reverted_hashes { hashes.are_same(hash, change.hash) }
  } else {
    is_revert(revert) and revert.paired_lines.has(change.line)
  }
}

pub spec fn names(revert: Message, change: Message) -> Bool {
  any clue: Clue { fits(clue, revert, change) }
}

spec fn gives_number_of(revert: Message, change: Message) -> Bool {
  revert.reverted_requests.has(change.request.number)
}

// This is none if the message at that position isn't a revert, or names nothing in the log.
pub fn named_by(messages: [Message], graph: Graph, at: Int) -> Named? {
  spec sure_clue = if messages.get(at)?.paired_lines.is_empty() == true {
    Clue.hash
  } else {
    Clue.paired
  }

  claim if result is not none { is_revert(messages[at]) }
  claim every position, change in messages {
    if position != at and surely_names(messages[at], change) {
      result is some(named) and named.clue == sure_clue and named.positions.has(position)
    }
  }

  claim if result is some(named) {
    every position in named.positions {
      0 <= position < messages.size and fits(named.clue, messages[at], messages[position])
    }
  }

  // A request's number decides, after her pairing and a hash. The revert names the merge that has
  // it, and nothing that lacks it, however alike their subjects are.
  claim every position, change in messages {
    if position != at and change.parents.size > 1 and gives_number_of(messages[at], change) {
      result is some(named) and (named.clue is :paired | :hash or named.positions.has(position))
    }
  }

  claim if result is some(named) and not messages[at].reverted_requests.is_empty() {
    named.clue is :paired | :hash
      or every position in named.positions { gives_number_of(messages[at], messages[position]) }
  }

  revert = messages[at]
  if revert.subject.depth == 0 and not revert.cites_reverted() { return none }

  // A request that was made after the revert is a new try, unless it's named for sure.
  is_about_request = messages.any(merge => quotes_title(revert, merge))
  later = Set.of(if is_about_request { graph.descendants(at) } else { [] })
  for tried, clue in Clue.all {
    // A change that's named for sure would have ended the search at its clue.
    invariant every position, change in messages {
      if position != at and surely_names(revert, change) { tried <= Int(sure_clue) }
    }

    invariant every position, change in messages {
      if position != at and fits(:request, revert, change) { tried <= Int(Clue.request) }
    }

    var positions = List<Int>()
    for position, change in messages {
      invariant every other in 0..position {
        if clue == sure_clue and other != at and surely_names(revert, messages[other]) {
          positions.has(other)
        }
      }

      invariant every other in 0..position {
        if clue == :request and other != at and fits(clue, revert, messages[other]) {
          positions.has(other)
        }
      }

      invariant if clue == :paired and sure_clue == :hash { positions.is_empty() }

      if position == at or not fits(clue, revert, change) { continue }
      if clue is :paired | :hash | :request or not later.has(position) { positions.push(position) }
    }

    if not positions.is_empty() { return Named { clue, positions } }
  }

  none
}
