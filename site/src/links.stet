// Ties each message to the earlier ones that it repeats or reverts. The messages are oldest first.
import ./hashes
import ./history
import ./merges { Graph }
import ./messages { Message }
import ./naming

// The keys to look for a message's copies under. A revert that she has paired is also about the
// change that she chose, whatever its own words are.
fn keys_of(messages: [Message], message: Message) -> List<Text> {
  if not message.hash.is_empty() { return [Text(message.hash.first_bytes(hashes.shortest))] }
  own = message.subject.words.join(" ")
  line = message.paired_lines.first() else return [own]
  change = messages.first_where(other => other.line == line) else return [own]
  [own, change.subject.words.join(" ")]
}

// With no hashes, a line can only be a copy of the last one about that change. So a change that's
// made again after a revert isn't a copy.
fn last_about(seen: Map<Text, List<Int>>, keys: [Text]) -> Int? {
  keys.filter_map(key => (try seen.get(key)).last().map(at => at)).max()
}

fn have_same_marks(a: Message, b: Message) -> Bool {
  a.is_breaking == b.is_breaking and a.request.mark() == b.request.mark()
}

// Two copies have one hash. If they have none, they read the same, and so do their footers, and
// the later one credits nobody new.
pub spec fn are_copies(a: Message, b: Message) -> Bool {
  hashes.are_same(a.hash, b.hash)
    or (a.hash == ""
      and b.hash == ""
      and a.text == b.text
      and a.advice == b.advice
      and a.reverted_hashes == b.reverted_hashes
      and every person in b.people { a.people.has(person) })
}

fn is_same_commit(a: Message, b: Message) -> Bool {
  if not a.hash.is_empty() or not b.hash.is_empty() { return hashes.are_same(a.hash, b.hash) }
  a.text == b.text
    and a.advice == b.advice
    and a.reverted_hashes == b.reverted_hashes
    and b.people.all(person => a.people.has(person))
}

// For each message, an earlier one that is the same commit.
pub fn copies(messages: [Message]) -> List<Int?> {
  claim result.size == messages.size
  claim every at in 0..result.size {
    if result[at] is some(first) {
      0 <= first < at
        and are_copies(messages[first], messages[at])
        and have_same_marks(messages[first], messages[at])
    }
  }

  var found = List<Int?>(), seen = Map<Text, List<Int>>()
  for at, message in messages {
    keys = keys_of(messages, message)
    earlier = if message.hash.is_empty() {
      last_about(seen, keys)
    } else {
      seen.get(keys[0])?.first_where(other => hashes.are_same(messages[other].hash, message.hash))
    }

    first = earlier.map(other => found[other] else other)
    is_safe = first is some(other)
      and is_same_commit(messages[other], message)
      and have_same_marks(messages[other], message)
    found.push(if is_safe { first } else { none })
    for key in keys { seen.get_or_insert(key, []).push(at) }
  }

  found
}

// Without --parents, the log may not show whose commit it is that has a request's title as its
// subject. It's taken to be the request's own if it's the last one before the merge, and isn't
// known to be on the trunk.
fn namesake(messages: [Message], graph: Graph, merge: Int, alike: [Int]) -> Int? {
  claim if result is some(commit) { alike.has(commit) }

  title = (try messages[merge].request.title()).subject
  if not graph.may_have_brought_more(messages, merge) { return none }
  commit = try alike.last_where(other => other < merge)
  subject = messages[commit].subject
  if (subject.words, subject.label, subject.depth) != (title.words, title.label, title.depth) {
    return none
  }

  if graph.trunk_of(merge).has(commit) or graph.brought_in(merge).has(commit) {
    none
  } else {
    commit
  }
}

// The last of these changes that the reverts so far have left in effect, or else just the last.
fn latest_in_effect(reverts: [List<Int>], changes: [Int]) -> Int? {
  proved require history.point_backward(reverts)
  claim if result is some(latest) { changes.has(latest) } else { changes.is_empty() }

  if changes.size <= 1 { return try changes.last() }
  reverted_by = history.settle(reverts)
  changes.last_where(change => reverted_by[change] is none) else try changes.last()
}

// Only a revert reverts anything. It takes each earlier change whose hash it gives, or the first
// copy of that. If she has paired it, it takes one of the earlier changes that her choice fits.
pub spec fn follows_names(messages: [Message], copy_of: [Int?], at: Int, targets: [Int]) -> Bool {
  0 <= at < min(messages.size, copy_of.size)
    and (targets.is_empty() or naming.is_revert(messages[at]))
    and every change in 0..at {
      if copy_of[at] is none and naming.surely_names(messages[at], messages[change]) {
        targets.has(copy_of[change] else change) or any twin in 0..at {
          messages[at].paired_lines.has(messages[twin].line)
            and targets.has(copy_of[twin] else twin)
        }
      }
    }
}

// The revert at this position names the target, or a copy of it.
spec fn is_named(messages: [Message], copy_of: [Int?], at: Int, target: Int) -> Bool {
  0 <= at < min(messages.size, copy_of.size) and any change in 0..at {
    naming.names(messages[at], messages[change]) and (copy_of[change] else change) == target
  }
}

// A revert takes nothing that it doesn't name, unless it names a merge, which takes a branch along.
pub spec fn takes_no_more(
  messages: [Message],
  graph: Graph,
  copy_of: [Int?],
  at: Int,
  targets: [Int],
) -> Bool {
  (every target in targets { is_named(messages, copy_of, at, target) })
    or any merge, tip in graph.branch_tip {
      not tip.is_empty() and is_named(messages, copy_of, at, merge)
    }
}

spec fn are_earlier(copy_of: [Int?]) -> Bool {
  every at in 0..copy_of.size {
    if copy_of[at] is some(first) { 0 <= first < at }
  }
}

// The messages that the one at this position reverts, given what the earlier ones do.
fn targets_of(
  messages: [Message],
  graph: Graph,
  copy_of: [Int?],
  earlier: [List<Int>],
  at: Int,
) -> List<Int> {
  proved require 0 <= at < messages.size and copy_of.size == messages.size and are_earlier(copy_of)
  proved require history.point_backward(earlier)
  claim follows_names(messages, copy_of, at, result)
  claim takes_no_more(messages, graph, copy_of, at, result)
  claim every target in result { 0 <= target < at }

  if copy_of[at] is not none { return [] }
  named = naming.named_by(messages, graph, at) else return []
  var targets = named.positions.filter(other => other < at).map(other => copy_of[other] else other)
  prove every target in targets { is_named(messages, copy_of, at, target) }

  // Of the changes in effect that are most like its quote, each revert takes the latest. A merge
  // is later than its own commits, so a title that one of them shares means the whole request.
  if named.means_just_one() {
    likest_last = targets.sorted_by(other => naming.likeness(messages[at], messages[other]))
    latest = latest_in_effect(earlier, if named.clue == :subject { likest_last } else { targets })
      else return []
    own = if named.clue == :subject { namesake(messages, graph, latest, targets) } else { none }
    targets = if own is some(commit) { [latest, commit] } else { [latest] }
  }

  prove follows_names(messages, copy_of, at, targets)
  prove every target in targets { is_named(messages, copy_of, at, target) }
  merged = targets.flat_map(target => graph.brought_in(target))

  (targets + merged).filter(other => 0 <= other < at)
}

// For each message, the messages that it reverts.
pub fn reverts(messages: [Message], graph: Graph, copy_of: [Int?]) -> List<List<Int>> {
  proved require copy_of.size == messages.size and are_earlier(copy_of)
  claim result.size == messages.size
  claim every at in 0..result.size { follows_names(messages, copy_of, at, result[at]) }
  claim every at in 0..result.size { takes_no_more(messages, graph, copy_of, at, result[at]) }
  claim every at in 0..result.size {
    every target in result[at] { 0 <= target < at }
  }

  var found = List<List<Int>>()
  for at in 0..messages.size { found.push(targets_of(messages, graph, copy_of, found, at)) }
  found
}
