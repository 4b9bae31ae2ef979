// Finds the change that a message follows up, and the follow-ups that a revert has left behind.
import ./hashes
import ./history { History }
import ./messages { Message }
import ./naming

// What folding changes about which messages are follow-ups.
pub data Exceptions {
  // These merges stand for their requests, and so have the issues of their titles too.
  titled: Set<Int> = Set(),
  // These are never follow-ups.
  spared: Set<Int> = Set(),
  // These aren't follow-ups for sharing an issue.
  split: Set<Int> = Set(),
  // A reverted change and what she had folded into it count as having this issue.
  borrowed: Map<Int, Text> = Map(),
}

// Of several related messages, the one for which this is least is the main one.
pub fn precedence(messages: [Message], at: Int) -> (Int, Int) {
  rank = messages[at].kind().rank
  (if messages[at].is_breaking { min(rank, 1) } else { rank }, at)
}

pub fn mends(follow_up: Message, change: Message) -> Bool {
  if follow_up.mended_hashes.any(hash => hashes.are_same(hash, change.hash)) { return true }
  follow_up.subject.is_fixup
    and not change.subject.is_fixup
    and change.subject.depth == 0
    and naming.read_alike(follow_up.subject, change.subject)
}

// The change that a message names by "fixup!" or by "Fixes: HASH". One that survives is preferred.
pub fn named_parent(history: History, at: Int) -> Int? {
  claim if result is some(parent) {
    0 <= at < history.messages.size
      and 0 <= parent < history.messages.size
      and parent != at
      and mends(history.messages[at], history.messages[parent])
  }

  message = history.messages[at]
  if not message.subject.is_fixup and message.mended_hashes.is_empty() { return none }
  var found = List<Int>()
  for other, change in history.messages {
    if other != at and history.copy_of[other] is none and mends(message, change) {
      found.push(other)
    }
  }

  found.last_where(other => history.survives_reverts(other)) else try found.last()
}

// The position of the last word on a change: its latest revert, or the revert of that, and so on.
fn last_revert(history: History, change: Int) -> Int {
  var chain: List<Int> = [change]
  for at in change..history.messages.size {
    if history.reverts[at].any(target => chain.has(target)) { chain.push(at) }
  }

  chain[chain.size - 1]
}

// The reverted change that an issue was mainly about, unless a new try at it has survived. A
// reverted fix doesn't count, since the next fix for that issue is news. Nor does a surviving
// release, which only closes the issue.
fn reverted_main_change(history: History, messages: [Message], members: [Int]) -> Int? {
  claim if result is some(main) {
    members.has(main)
      and 0 <= main < history.messages.size
      and history.reverted_by[main] is not none
  }

  work = members.filter(
    at => not (messages[at].request.is_from_shared_branch and history.survives_reverts(at))
  )
  main = try work.min_by(at => precedence(messages, at))
  kind = messages[main].kind()
  if history.reverted_by[main] is none or kind == :fix or kind.is_chore() { return none }

  // A merge may be named after the very commit that's reverted.
  has_new_try = work.any(
    at => history.survives_reverts(at)
      and not messages[at].is_merge()
      and (messages[at].kind() == :feature or messages[at].signature == messages[main].signature)
  )
  if has_new_try { none } else { main }
}

// A request that's reverted as a whole stands for its commits.
fn without_reverted_branches(history: History, members: [Int]) -> List<Int> {
  claim every at in result { members.has(at) }

  requests = members.filter(
    at => history.messages[at].request.title() is not none and history.reverted_by[at] is not none
  )
  commits = Set.of(requests.flat_map(merge => history.graph.brought_in(merge)))
  members.filter(at => not commits.has(at))
}

pub spec fn has_issue(history: History, borrowed: Map<Int, Text>, at: Int, issue: Text) -> Bool {
  0 <= at < history.messages.size
    and (history.messages[at].as_squashed().issues.has(issue) or borrowed.get(at) == issue)
}

fn changes_by_issue(history: History, borrowed: Map<Int, Text>) -> Map<Text, List<Int>> {
  claim every issue, members in result {
    every at in members { has_issue(history, borrowed, at, issue) }
  }

  var found = Map<Text, List<Int>>()
  for at, message in history.messages {
    if history.copy_of[at] is not none or history.is_reversal(at) { continue }
    for issue in message.as_squashed().issues { found.get_or_insert(issue, []).push(at) }
    if borrowed.get(at) is some(issue) { found.get_or_insert(issue, []).push(at) }
  }

  found
}

// The change is reverted. The message names it or an earlier follow-up to it, or comes later with
// one of its issues and isn't news. A request's issues take in those of its title.
pub spec fn is_left_behind(
  history: History,
  borrowed: Map<Int, Text>,
  stranded: Map<Int, Int>,
  at: Int,
  change: Int,
) -> Bool {
  messages = history.messages
  0 <= at < messages.size
    and 0 <= change < messages.size
    and history.reverted_by[change] is not none
    and (mends(messages[at], messages[change])
      or (any parent in 0..at {
        stranded.get(parent) == change and mends(messages[at], messages[parent])
      })
      or (change < at and not messages[at].kind().is_news() and any issue: Text {
        has_issue(history, borrowed, at, issue) and has_issue(history, borrowed, change, issue)
      }))
}

// What's written once a change is gone can't be mending it. A fix that's dated earlier has only
// been pasted out of order, but a new try may keep the date of the first. A squash that reverts the
// change has work of its own beside that.
fn is_new_work(history: History, at: Int, change: Int) -> Bool {
  (message, end) = (history.messages[at], last_revert(history, change))
  (at > end or (at == end and message.is_mixed_squash))
    and not message.subject.is_fixup
    and (message.kind().is_news() or not history.messages[end].is_later_than(message))
}

// The messages that came between a reverted change and its last revert, and share its issue. The
// change is looked for among the commits, and then among the merged requests.
fn stranded_by_issue(history: History, exceptions: Exceptions) -> Map<Int, Int> {
  claim every at, change in result {
    is_left_behind(history, exceptions.borrowed, Map(), at, change)
  }

  squashed = history.messages.map(message => message.as_squashed())
  var found = Map<Int, Int>()
  for issue, changes in changes_by_issue(history, exceptions.borrowed) {
    members = changes.filter(
      at => history.messages[at].issues.has(issue) or exceptions.borrowed.get(at) == issue
    )
    main = reverted_main_change(history, history.messages, members)
      else reverted_main_change(history, squashed, without_reverted_branches(history, changes))
      else continue
    end = last_revert(history, main)
    for at in members + changes.filter(at => exceptions.titled.has(at)) {
      if exceptions.split.has(at) or history.messages[at].kind().is_news() { continue }
      if main < at < end { found[at] = main }
    }
  }

  found
}

// For each follow-up to reverted work, the change that it followed. To announce "Fix a crash in
// dark mode" would be to announce dark mode.
pub fn stranded(history: History, exceptions: Exceptions) -> Map<Int, Int> {
  claim every at, change in result {
    is_left_behind(history, exceptions.borrowed, result, at, change)
  }

  claim every at, _ in result { not exceptions.spared.has(at) }

  by_issue = stranded_by_issue(history, exceptions)
  var found = Map<Int, Int>()
  for at, message in history.messages {
    invariant every done, change in found {
      done < at and is_left_behind(history, exceptions.borrowed, found, done, change)
    }

    if not history.survives_reverts(at) or message.is_breaking or exceptions.spared.has(at) {
      continue
    }

    if by_issue.get(at) is some(change) { found[at] = change }
    parent = named_parent(history, at) else continue
    change = if history.reverted_by[parent] is none {
      found.get(parent) else continue
    } else {
      parent
    }

    if not is_new_work(history, at, change) { found[at] = change }
  }

  found
}
