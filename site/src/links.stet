// Ties each message to the earlier ones that it repeats or reverts. The messages are oldest first.
import ./hashes
import ./merges { Graph }
import ./messages { Message }
import ./naming

// With no hashes, a line is a copy if it's the same as the last one about that change. So a change
// that's made again after a revert isn't a copy.
fn copied_line(messages: [Message], same_words: [Int], message: Message) -> Int? {
  last = try same_words.last()
  if is_same_commit(messages[last], message) { last } else { none }
}

fn have_same_marks(a: Message, b: Message) -> Bool {
  a.is_breaking == b.is_breaking and a.title_mark == b.title_mark
}

// Two copies have one hash. If they have none, they read the same, and so do their footers.
pub spec fn are_copies(a: Message, b: Message) -> Bool {
  hashes.are_same(a.hash, b.hash)
    or (a.hash == ""
      and b.hash == ""
      and a.text == b.text
      and a.advice == b.advice
      and a.reverted_hashes == b.reverted_hashes)
}

fn is_same_commit(a: Message, b: Message) -> Bool {
  if not a.hash.is_empty() or not b.hash.is_empty() { return hashes.are_same(a.hash, b.hash) }
  a.text == b.text and a.advice == b.advice and a.reverted_hashes == b.reverted_hashes
}

// For each message, an earlier one that is the same commit.
pub fn copies(messages: [Message]) -> List<Int?> {
  claim result.size == messages.size
  claim every at in 0..result.size {
    if result[at] is some(first) {
      0 <= first < at
        and are_copies(messages[first], messages[at])
        and have_same_marks(messages[first], messages[at])
    }
  }

  var found = List<Int?>(), seen = Map<Text, List<Int>>()
  for at, message in messages {
    key: Text = if message.hash.is_empty() {
      message.subject.words.join(" ")
    } else {
      message.hash.first_bytes(hashes.shortest)
    }

    edit alike = seen.get_or_insert(key, [])
    earlier = if message.hash.is_empty() {
      copied_line(messages, alike, message)
    } else {
      alike.first_where(other => hashes.are_same(messages[other].hash, message.hash))
    }

    first = earlier.map(other => found[other] else other)
    is_safe = first is some(other)
      and is_same_commit(messages[other], message)
      and have_same_marks(messages[other], message)
    found.push(if is_safe { first } else { none })
    alike.push(at)
  }

  found
}

// Without --parents, the log may not show whose commit it is that has a request's title as its
// subject. It's taken to be the request's own if it's the last one before the merge, and isn't
// known to be on the trunk.
fn namesake(messages: [Message], graph: Graph, merge: Int, alike: [Int]) -> Int? {
  title = try messages[merge].request_title
  if not graph.may_have_brought_more(messages, merge) { return none }
  commit = try alike.last_where(other => other < merge)
  subject = messages[commit].subject
  if (subject.words, subject.label, subject.depth) != (title.words, title.label, title.depth) {
    return none
  }

  if graph.trunk_of(merge).has(commit) or graph.brought_in(merge).has(commit) {
    none
  } else {
    commit
  }
}

// Only a revert reverts anything. It takes each earlier change that it names for sure, or the first
// copy of that.
pub spec fn follows_names(messages: [Message], copy_of: [Int?], at: Int, targets: [Int]) -> Bool {
  0 <= at < min(messages.size, copy_of.size)
    and (targets.is_empty() or naming.is_revert(messages[at]))
    and every change in 0..at {
      if copy_of[at] is none and naming.surely_names(messages[at], messages[change]) {
        targets.has(copy_of[change] else change)
      }
    }
}

// For each message, the messages that it reverts.
pub fn reverts(messages: [Message], graph: Graph, copy_of: [Int?]) -> List<List<Int>> {
  proved require copy_of.size == messages.size
  proved require every at in 0..copy_of.size {
    if copy_of[at] is some(first) { 0 <= first < at }
  }

  claim result.size == messages.size
  claim every at in 0..result.size { follows_names(messages, copy_of, at, result[at]) }
  claim every at in 0..result.size {
    every target in result[at] { 0 <= target < at }
  }

  var found = List.filled(messages.size, List<Int>()), taken = Set<Int>()
  for at in 0..messages.size {
    invariant found.size == messages.size
    invariant every done in 0..at { follows_names(messages, copy_of, done, found[done]) }
    invariant every left in at..messages.size { found[left].is_empty() }

    if copy_of[at] is not none { continue }
    named = naming.named_by(messages, graph, at) else continue
    var targets =
      named.positions.filter(other => other < at).map(other => copy_of[other] else other)

    // Of several changes with one subject, each revert takes the latest that's still free. A merge
    // is later than its own commits, so a title that one of them shares means the whole request.
    if named.clue == :subject {
      latest = targets.last_where(other => not taken.has(other)) else targets.last() else continue
      own = namesake(messages, graph, latest, targets)
      targets = if own is some(commit) { [latest, commit] } else { [latest] }
    }

    merged = targets.flat_map(target => graph.brought_in(target))
    found[at] = (targets + merged).filter(other => 0 <= other < at)
    for target in found[at] { taken.add(target) }
  }

  found
}
