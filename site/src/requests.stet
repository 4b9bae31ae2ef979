// Decides which pull requests are announced by their titles. That's those that are marked as
// breaking, have some work left, and have no commit to say so.
import ./history { History }
import ./merges { Graph }
import ./messages { Message }

// For the merge of each request that's marked as breaking, the commits that it brought in.
pub fn marked_branches(messages: [Message], graph: Graph, copy_of: [Int?]) -> Map<Int, List<Int>> {
  proved require copy_of.size == messages.size
  claim every at, message in messages {
    result.has(at) == (message.request_title is not none and message.is_marked())
  }

  claim every at, branch in result {
    0 <= at < messages.size and every commit in branch { 0 <= commit < messages.size }
  }

  var found = Map<Int, List<Int>>()
  for at, message in messages {
    if message.request_title is none or not message.is_marked() { continue }
    var branch = List<Int>()
    for commit in graph.brought_in(at) {
      if copy_of[commit] is none { branch.push(commit) }
    }

    found[at] = branch
  }

  found
}

// A merge adds no work of its own, and nor does a revert of something on the same branch.
fn adds_nothing(history: History, branch: [Int], at: Int) -> Bool {
  history.reverted_by[at] is not none
    or history.messages[at].is_merge()
    or (history.is_reversal(at) and history.reverts[at].all(target => branch.has(target)))
}

// The marked requests of which the log shows all the work to have been reverted.
pub fn emptied(history: History) -> Set<Int> {
  claim every at in result { history.branches.has(at) and history.has_no_work_left(at) }
  claim if history.graph.lists_parents and history.messages.all(it => it.parents.size > 0) {
    every at, _ in history.branches {
      if history.has_no_work_left(at) { result.has(at) }
    }
  }

  var found = Set<Int>()
  for at, branch in history.branches {
    if branch.any(commit => history.reverted_by[commit] is not none)
        and branch.all(commit => adds_nothing(history, branch, commit))
        and not history.graph.may_have_brought_more(history.messages, at) {
      found.add(at)
    }
  }

  found
}

// A marked commit that brings a marked change back says so through that change's line.
fn restores_mark(history: History, at: Int) -> Bool {
  history.messages[at].is_marked()
    and history.reverted_by[at] is none
    and history.reverts[at].any(
      revert => history.reverts[revert].any(
        change => history.survives(change) and history.messages[change].is_marked()
      )
    )
}

// The merge that brings a revert in is routine. Only one that puts a change back with a new
// warning has something to say.
pub fn revert_merges(history: History) -> Set<Int> {
  claim every at in result {
    history.branches.has(at) and history.branches[at].any(commit => history.is_reversal(commit))
  }

  var found = Set<Int>()
  for at, branch in history.branches {
    merge = history.messages[at]
    says_it_reverts = merge.title_mark == :quoted or merge.request_title?.takes_away() == true
    for commit in branch {
      if history.is_reversal(commit) and (says_it_reverts or restores_mark(history, commit)) {
        found.add(at)
      }
    }
  }

  found
}

// For each message, whether it's breaking, by its own marks or as the title of a request.
pub fn breaking(history: History) -> List<Bool> {
  claim result.size == history.messages.size
  claim every at, message in history.messages {
    if message.is_breaking { result[at] }
  }

  claim every at, message in history.messages {
    if result[at] and not message.is_breaking { history.branches.has(at) and history.survives(at) }
  }

  claim every at, branch in history.branches {
    if history.survives(at) and not history.revert_merges.has(at) {
      result[at] or branch.any(commit => history.survives(commit) and result[commit])
    }
  }

  var found = history.messages.map(message => message.is_breaking)

  // A request that was merged into another's branch is settled first, since it can speak for both.
  inner_first = history.branches.keys().sorted_by(at => history.branches[at].size)
  for done, at in inner_first {
    invariant every merge in inner_first[..done] {
      if history.survives(merge) and not history.revert_merges.has(merge) {
        found[merge]
          or history.branches[merge].any(commit => history.survives(commit) and found[commit])
      }
    }

    is_spoken_for = history.branches[at].any(commit => history.survives(commit) and found[commit])
    if history.survives(at) and not history.revert_merges.has(at) and not is_spoken_for {
      found[at] = true
    }
  }

  found
}
