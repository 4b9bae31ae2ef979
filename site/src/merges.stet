// Reverting a merge reverts every commit that the merge brought in.
import ./hashes
import ./messages { Message }

fn positions_by_prefix(messages: [Message]) -> Map<Text, List<Int>> {
  var found = Map<Text, List<Int>>()
  for at, message in messages {
    found.get_or_insert(message.hash.first_bytes(hashes.shortest), []).push(at)
  }

  found
}

// The commit with this hash and its ancestors, as far as the log gives their parents.
fn ancestry(messages: [Message], start: Str) -> Set<Int> {
  by_prefix = positions_by_prefix(messages)
  var found = Set<Int>(), waiting: List<Text> = [start]
  while waiting.pop() is some(hash) {
    for at in by_prefix.get(hash.first_bytes(hashes.shortest)) else continue {
      if found.has(at) or not hashes.are_same(messages[at].hash, hash) { continue }
      found.add(at)
      waiting.extend(messages[at].parents)
    }
  }

  found
}

// The positions of the commits on a merge's branch. It's empty for any other message.
pub fn brought_in(messages: [Message], merge: Message) -> List<Int> {
  [trunk, branch] = merge.parents else return []
  already_there = ancestry(messages, trunk)
  var found = List<Int>()
  for at in ancestry(messages, branch) {
    if not already_there.has(at) { found.push(at) }
  }

  found
}

// Without --parents, a log gives the last commit of a branch, and no way to find the others.
pub fn may_have_brought_more(messages: [Message], merge: Message) -> Bool {
  if merge.parents.is_empty() { return merge.kind() == :merges }
  brought_in(messages, merge).any(at => messages[at].parents.is_empty())
}
