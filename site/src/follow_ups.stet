// Finds the change that a message follows up, and the follow-ups that a revert has left behind.
import ./hashes
import ./history { History }
import ./messages { Message }
import ./naming

// Of several related messages, the one for which this is least is the main one.
pub fn precedence(messages: [Message], at: Int) -> (Int, Int) {
  rank = messages[at].kind().rank
  (if messages[at].is_breaking { min(rank, 1) } else { rank }, at)
}

pub fn mends(follow_up: Message, change: Message) -> Bool {
  if follow_up.mended_hashes.any(hash => hashes.are_same(hash, change.hash)) { return true }
  follow_up.subject.is_fixup
    and not change.subject.is_fixup
    and change.subject.depth == 0
    and naming.read_alike(follow_up.subject, change.subject)
}

// The change that a message names by "fixup!" or by "Fixes: HASH". One that survives is preferred.
pub fn named_parent(history: History, at: Int) -> Int? {
  claim if result is some(parent) {
    0 <= at < history.messages.size
      and 0 <= parent < history.messages.size
      and parent != at
      and mends(history.messages[at], history.messages[parent])
  }

  message = history.messages[at]
  if not message.subject.is_fixup and message.mended_hashes.is_empty() { return none }
  var found = List<Int>()
  for other, change in history.messages {
    if other != at and history.copy_of[other] is none and mends(message, change) {
      found.push(other)
    }
  }

  found.last_where(other => history.survives(other)) else try found.last()
}

// The position of the last word on a change: its latest revert, or the revert of that, and so on.
fn last_revert(history: History, change: Int) -> Int {
  var chain: List<Int> = [change]
  for at in change..history.messages.size {
    if history.reverts[at].any(target => chain.has(target)) { chain.push(at) }
  }

  chain[chain.size - 1]
}

// The reverted change that an issue was mainly about, unless a new try at it has survived. A
// reverted fix doesn't count, since the next fix for that issue is news.
fn reverted_main_change(history: History, members: [Int]) -> Int? {
  claim if result is some(main) {
    members.has(main)
      and 0 <= main < history.messages.size
      and history.reverted_by[main] is not none
  }

  messages = history.messages
  main = try members.min_by(at => precedence(messages, at))
  kind = messages[main].kind()
  if history.reverted_by[main] is none or kind == :fix or kind.is_chore() { return none }
  has_new_try = members.any(
    at => history.survives(at)
      and (messages[at].kind() == :feature or messages[at].signature == messages[main].signature)
  )
  if has_new_try { none } else { main }
}

fn changes_by_issue(history: History) -> Map<Text, List<Int>> {
  claim every issue, members in result {
    every at in members {
      0 <= at < history.messages.size and history.messages[at].issues.has(issue)
    }
  }

  var found = Map<Text, List<Int>>()
  for at, message in history.messages {
    if history.copy_of[at] is not none or history.is_reversal(at) { continue }
    for issue in message.issues { found.get_or_insert(issue, []).push(at) }
  }

  found
}

// The change is reverted. The message names it, or comes later with one of its issues and isn't
// news.
pub spec fn is_left_behind(history: History, at: Int, change: Int) -> Bool {
  messages = history.messages
  0 <= at < messages.size
    and 0 <= change < messages.size
    and history.reverted_by[change] is not none
    and (mends(messages[at], messages[change])
      or (change < at
        and not messages[at].kind().is_news()
        and any issue in messages[at].issues { messages[change].issues.has(issue) }))
}

// For each follow-up to reverted work, the change that it followed. To announce "Fix a crash in
// dark mode" would be to announce dark mode.
pub fn stranded(history: History) -> Map<Int, Int> {
  claim every at, change in result { is_left_behind(history, at, change) }

  var found = Map<Int, Int>()
  for _, members in changes_by_issue(history) {
    main = reverted_main_change(history, members) else continue
    end = last_revert(history, main)
    for at in members {
      if main < at < end and not history.messages[at].kind().is_news() { found[at] = main }
    }
  }

  for at in 0..history.messages.size {
    parent = named_parent(history, at) else continue
    if history.reverted_by[parent] is not none { found[at] = parent }
  }

  found.filter((at, _) => history.survives(at) and not history.messages[at].is_breaking)
}
