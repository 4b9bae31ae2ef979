// Decides which of the pull requests that are marked as breaking are announced by their titles.
// That's those that have some work left, and no commit to say so.
import ./history { History }
import ./merges { Graph }
import ./messages { Message }

// For the merge of each request that's marked as breaking, the commits that it brought in.
pub fn marked_branches(messages: [Message], graph: Graph, copy_of: [Int?]) -> Map<Int, List<Int>> {
  proved require copy_of.size == messages.size
  claim every at, message in messages {
    result.has(at) == (message.request.title() is not none and message.is_marked())
  }

  claim every at, branch in result {
    0 <= at < messages.size and every commit in branch { 0 <= commit < messages.size }
  }

  var found = Map<Int, List<Int>>()
  for at, message in messages {
    if message.request.title() is none or not message.is_marked() { continue }
    var branch = List<Int>()
    for commit in graph.brought_in(at) {
      if copy_of[commit] is none { branch.push(commit) }
    }

    found[at] = branch
  }

  found
}

// A merge adds no work of its own, and nor does a revert of something on the same branch.
fn adds_nothing(history: History, branch: [Int], at: Int) -> Bool {
  history.reverted_by[at] is not none
    or history.messages[at].is_merge()
    or (history.is_reversal(at) and history.reverts[at].all(target => branch.has(target)))
}

// The marked requests of which the log shows all the work to have been reverted.
pub fn all_reverted(history: History) -> Set<Int> {
  claim every at in result {
    history.marked_branches.has(at) and history.is_all_reverted(at)
  }

  claim if history.graph.lists_parents and history.messages.all(it => it.parents.size > 0) {
    every at, _ in history.marked_branches {
      if history.is_all_reverted(at) { result.has(at) }
    }
  }

  var found = Set<Int>()
  for at, branch in history.marked_branches {
    if branch.any(commit => history.reverted_by[commit] is not none)
        and branch.all(commit => adds_nothing(history, branch, commit))
        and not history.graph.may_have_brought_more(history.messages, at) {
      found.add(at)
    }
  }

  found
}

// The merge that brings a revert in is routine, if that's all that it does, or if its title only
// quotes the revert's mark.
fn is_routine_revert(history: History, at: Int) -> Bool {
  proved require history.marked_branches.has(at)
  claim if result { history.has_no_news_of_its_own(at) }

  (messages, merge, branch) = (history.messages, history.messages[at], history.marked_branches[at])
  reverts = branch.filter(commit => history.is_reversal(commit))
  if merge.request.mark() == :quoted and reverts.any(commit => messages[commit].is_marked()) {
    return true
  }

  says_it_reverts =
    merge.request.mark() == :quoted or merge.request.title()?.subject.takes_away() == true
  says_it_reverts
    and not reverts.is_empty()
    and branch.all(commit => not history.survives_reverts(commit) or messages[commit].is_merge())
}

// What can say for a request that it's breaking. That's its commits, and the changes that are
// brought back by a marked commit or under a title that quotes a mark.
fn speakers(history: History, at: Int) -> List<Int> {
  require history.marked_branches.has(at)
  claim every change in result {
    0 <= change < history.messages.size and history.brings(at, change)
  }

  var found: List<Int> = history.marked_branches[at]
  for commit in history.marked_branches[at] {
    has_mark =
      history.messages[commit].is_marked() or history.messages[at].request.mark() == :quoted
    if not has_mark or not history.is_reversal(commit) { continue }
    if history.reverted_by[commit] is not none { continue }
    for revert in history.reverts[commit] { found.extend(history.reverts[revert]) }
  }

  found
}

// What `History.says_breaking_for` will say, once the messages have these marks.
spec fn is_said(history: History, is_breaking: [Bool], at: Int) -> Bool {
  if history.survives_reverts(at) and not history.has_no_news_of_its_own(at) {
    any change in 0..is_breaking.size {
      is_breaking[change]
        and history.survives_reverts(change)
        and (change == at or history.brings(at, change))
    }
  }
}

// For each message, whether it's breaking, by its own marks or as the title of a request.
pub fn breaking(history: History) -> List<Bool> {
  claim result.size == history.messages.size
  claim every at, message in history.messages {
    if message.is_breaking { result[at] }
  }

  claim every at, message in history.messages {
    if result[at] and not message.is_breaking {
      history.marked_branches.has(at) and history.survives_reverts(at)
    }
  }

  claim every at, _ in history.marked_branches { is_said(history, result, at) }

  var found = history.messages.map(message => message.is_breaking)

  // A request that another one brings in or brings back is settled first, to speak for both.
  sizes = Map.of(history.marked_branches.keys(), at => (at, speakers(history, at).size))
  inner_first = history.marked_branches.keys().sorted_by(at => sizes[at])
  for done, at in inner_first {
    invariant every merge in inner_first[..done] { is_said(history, found, merge) }

    if not history.survives_reverts(at) or is_routine_revert(history, at) { continue }
    is_spoken_for =
      speakers(history, at).any(change => history.survives_reverts(change) and found[change])
    if not is_spoken_for { found[at] = true }
  }

  found
}
