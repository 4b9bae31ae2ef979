// Puts messages in order of time. A log may be pasted newest first, oldest first, or in pieces.
import ./hashes
import ./merges { Graph }
import ./messages { Message }
import ./naming

// The dates that rise down the page, less those that fall.
fn rising_dates(messages: [Message]) -> Int {
  dates = messages.filter_map(message => message.date)
  var balance = 0
  for at in 1..dates.size {
    if dates[at] > dates[at - 1] { balance += 1 } else if dates[at] < dates[at - 1] { balance -= 1 }
  }

  balance
}

// A revert or a reverted merge, with the messages that it has to come after: any one, or else all.
data Need { at: Int, after: List<Int>, needs_all: Bool, is_sure: Bool }

// A revert and its reversal name each other by subject, but the one in more quotes is later.
fn best_quoted(messages: [Message], revert: Message, named: [Int]) -> List<Int> {
  earlier = named.filter(
    other => naming.quoted_subject(revert, messages[other]).depth < revert.subject.depth
  )
  best = earlier.map(other => naming.likeness(revert, messages[other])).max()
  earlier.filter(other => naming.likeness(revert, messages[other]) == best)
}

fn need_of(messages: [Message], graph: Graph, at: Int) -> Need? {
  named = try naming.named_by(messages, graph, at)
  revert = messages[at]
  is_by_subject = named.clue == :subject
  earlier = if is_by_subject {
    best_quoted(messages, revert, named.positions)
  } else {
    copy named.positions
  }

  // If it names both a merge and that merge's last commit, it's the merge that it has to follow.
  tips = Set.of(earlier.flat_map(other => graph.branch_tip[other]))
  after = earlier.filter(other => not tips.has(other))
  first = try after.first()

  // If the hashes differ, this may be a new try at a change from an earlier release.
  is_sure = not is_by_subject or revert.reverted_hashes.is_empty() or messages[first].hash == ""

  // One copy of a commit is enough. To follow them all would put the revert after later work.
  are_copies = after.all(other => hashes.are_same(messages[other].hash, messages[first].hash))

  // Unless the dates say otherwise, some of what a topic or a number fits may be a new try.
  are_all_meant = if named.is_loose() {
    after.all(other => revert.is_later_than(messages[other]))
  } else {
    not named.means_just_one()
  }

  Need { at, after, needs_all: are_all_meant and not are_copies, is_sure }
}

fn needs_of(messages: [Message], graph: Graph) -> List<Need> {
  var needs = List<Need>()
  for at in 0..messages.size {
    need = need_of(messages, graph, at) else continue
    for merge in need.after.filter(other => not graph.branch_tip[other].is_empty()) {
      needs.push(Need {
        at: merge,
        after: graph.branch_tip[merge],
        needs_all: false,
        is_sure: true,
      })
    }

    needs.push(need)
  }

  needs
}

// The dates decide, and then the reverts. With neither, it's newest first, as git prints it.
fn runs_oldest_first(messages: [Message], needs: [Need]) -> Bool {
  rising = rising_dates(messages)
  if rising != 0 { return rising > 0 }
  below = needs.count(need => need.after.all(other => other < need.at))
  above = needs.count(need => need.after.all(other => other > need.at))
  below > above
}

// Each message's place in time. A revert that would come too early is put just after its change.
fn places(messages: [Message]) -> List<(Int, Int)> {
  claim result.size == messages.size

  graph = Graph(messages)
  needs = needs_of(messages, graph)
  direction = if runs_oldest_first(messages, needs) { 1 } else { -1 }
  var found = List.filled_by(messages.size, at => (at * direction, 0))

  // A merge's revert has to follow the whole branch, whichever piece of the log each commit is in.
  if graph.lists_parents and needs.any(need => not graph.branch_tip[need.at].is_empty()) {
    for at in graph.parents_first() {
      (place, step) = graph.parents[at].map(parent => found[parent]).max() else continue
      if found[at] <= (place, step) { found[at] = (place, step + 1) }
    }
  }

  // Forged hashes can make reverts name each other in a ring, so the rounds are counted.
  for _ in 0..needs.size {
    var has_moved = false
    for need in needs {
      others = need.after.map(other => found[other])
      (place, step) = (if need.needs_all { others.max() } else { others.min() }) else continue
      if need.is_sure and found[need.at] <= (place, step) {
        found[need.at] = (place, step + 1)
        has_moved = true
      }
    }

    if not has_moved { break }
  }

  found
}

pub fn oldest_first(pasted: [Message]) -> List<Message> {
  claim is_permutation(result, pasted)

  found = places(pasted)
  by_line = Map.of(List.filled_by(pasted.size, at => at), at => (pasted[at].line, found[at]))
  pasted.sorted_by(message => by_line[message.line])
}
