// Reverting a merge reverts every commit that the merge brought in.
import ./hashes
import ./messages { Message }

// How the commits descend from each other, as far as the log gives their parents. Each list has
// positions, and a commit that was pasted twice is at both of its own.
pub type Graph {
  pub readonly parents: List<List<Int>>,
  children: List<List<Int>>,
  // The parents to follow in looking for a branch's commits.
  branch_parents: List<List<Int>>,
  // Without --parents, git gives just the parents of merges.
  pub readonly lists_parents: Bool,
  // A merge's first parent, and its others. These are empty for any other message.
  pub readonly trunk_tip: List<List<Int>>,
  pub readonly branch_tip: List<List<Int>>,
}

pub fn Graph.new(messages: [Message]) -> Graph {
  claim result.lists_parents == messages.any(message => message.parents.size == 1)

  var by_prefix = Map<Text, List<Int>>()
  for at, message in messages {
    by_prefix.get_or_insert(message.hash.first_bytes(hashes.shortest), []).push(at)
  }

  found = messages.map(message => message.parents.map(hash => {
    alike = by_prefix.get(hash.first_bytes(hashes.shortest)) else return List<Int>()
    alike.filter(at => hashes.are_same(messages[at].hash, hash))
  }))

  var children = List.filled(messages.size, List<Int>())
  all_parents = found.map(parents => parents.flat_map(parent => parent))
  for at, parents in all_parents {
    for parent in parents { children[parent].push(at) }
  }

  // A merge on a branch often brings in the trunk, and only --parents tells which commits that has.
  lists_parents = messages.any(message => message.parents.size == 1)
  branch_parents = List.filled_by(messages.size, at => match found[at] {
    [first, _] if not lists_parents and messages[at].request.title() is none => first
    else => all_parents[at]
  })

  Graph {
    children,
    branch_parents,
    lists_parents,
    parents: all_parents,
    trunk_tip: found.map(parents => if parents is [trunk, _, ..] { trunk } else { [] }),
    branch_tip: found.map(parents => parents[min(1, parents.size)..].flat_map(tip => tip)),
  }
}

// The positions that the links lead to from `start`, without passing any that's been seen.
fn walk(links: [List<Int>], start: [Int], edit is_seen: List<Bool>) -> List<Int> {
  var found = List<Int>(), waiting: List<Int> = start
  while waiting.pop() is some(at) {
    if is_seen[at] { continue }
    is_seen[at] = true
    found.push(at)
    waiting.extend(links[at])
  }

  found
}

pub fn Graph.descendants(self, at: Int) -> List<Int> {
  var is_seen = List.filled(@children.size, false)
  walk(@children, @children[at], edit is_seen)
}

// The positions of the commits that were already there when a merge was made.
pub fn Graph.trunk_of(self, merge: Int) -> List<Int> {
  var is_seen = List.filled(@parents.size, false)
  walk(@parents, @trunk_tip[merge], edit is_seen)
}

// The positions of the commits on a merge's branch. It's empty for any other message.
pub fn Graph.brought_in(self, merge: Int) -> List<Int> {
  claim result.is_empty() or (0 <= merge < @branch_tip.size and not @branch_tip[merge].is_empty())

  if @branch_tip[merge].is_empty() { return [] }
  var is_seen = List.filled(@parents.size, false)
  _ = walk(@parents, @trunk_tip[merge], edit is_seen)
  walk(@branch_parents, @branch_tip[merge], edit is_seen)
}

// The positions, with each commit after its parents. A ring of forged hashes is left out.
pub fn Graph.parents_first(self) -> List<Int> {
  var waits_for = @parents.map(parents => parents.size)
  var ready = List.filled_by(@parents.size, at => at).filter(at => @parents[at].is_empty())
  var found = List<Int>()
  while ready.pop() is some(at) {
    found.push(at)
    for child in @children[at] {
      waits_for[child] -= 1
      if waits_for[child] == 0 { ready.push(child) }
    }
  }

  found
}

// Without --parents, a log gives the last commit of a branch, and no way to find the others.
pub fn Graph.may_have_brought_more(self, messages: [Message], merge: Int) -> Bool {
  if messages[merge].parents.is_empty() { return messages[merge].kind() == :merges }
  @brought_in(merge).any(at => not @lists_parents or messages[at].parents.is_empty())
}
