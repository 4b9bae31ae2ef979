// The second stage, which folds related changes into groups. A group is known by its lead, the
// change that gives it its title.
import ./follow_ups
import ./history { History }

pub type Groups {
  pub readonly history: History,
  // Each message's lead. One that's alone, or that doesn't survive, is its own.
  pub readonly lead_of: List<Int>,
  // Each follow-up to reverted work, with the change that it followed. It joins no group.
  pub readonly stranded: Map<Int, Int>,
}
  claim are_leads(@history, @lead_of)
  claim have_chores_last(@history, @lead_of)
  claim are_tied(@history, @lead_of)
  claim every at, change in @stranded {
    follow_ups.is_left_behind(@history, @stranded, at, change) and is_alone(@lead_of, at)
  }

// Each lead leads itself, and only survivors share a group.
pub spec fn are_leads(history: History, lead_of: [Int]) -> Bool {
  lead_of.size == history.messages.size and every at in 0..lead_of.size {
    0 <= lead_of[at] < lead_of.size
      and lead_of[lead_of[at]] == lead_of[at]
      and (lead_of[at] == at or (history.survives(at) and history.survives(lead_of[at])))
  }
}

// A routine chore leads nothing but other such chores, so hiding it hides no news.
spec fn have_chores_last(history: History, lead_of: [Int]) -> Bool {
  lead_of.size == history.messages.size and every at, lead in lead_of {
    0 <= lead < lead_of.size
      and (if history.messages[lead].is_routine() { history.messages[at].is_routine() })
  }
}

spec fn is_alone(lead_of: [Int], at: Int) -> Bool {
  every other, lead in lead_of { (lead == at) == (other == at) }
}

spec fn is_about(history: History, at: Int, topic: Str) -> Bool {
  0 <= at < history.messages.size
    and (history.messages[at].issues.has(topic) or history.messages[at].signature == topic)
}

// One mends the other, or they share an issue or their very wording.
spec fn are_related(history: History, one: Int, other: Int) -> Bool {
  messages = history.messages
  0 <= one < messages.size
    and 0 <= other < messages.size
    and (follow_ups.mends(messages[one], messages[other])
      or follow_ups.mends(messages[other], messages[one])
      or is_about(history, other, messages[one].signature)
      or any issue in messages[one].issues { is_about(history, other, issue) })
}

// A message that shares a group is related to another message in it.
spec fn are_tied(history: History, lead_of: [Int]) -> Bool {
  lead_of.size == history.messages.size and every at in 0..lead_of.size {
    is_alone(lead_of, at) or any other in 0..lead_of.size {
      other != at and lead_of[other] == lead_of[at] and are_related(history, at, other)
    }
  }
}

// What a message may share with others in its group. With no issue, that's its very wording.
fn topics(history: History, at: Int) -> List<Text> {
  claim every topic in result { is_about(history, at, topic) }

  message = history.messages[at]
  if message.issues.is_empty() { return [message.signature] }

  // A breaking request's commits keep their own entries, even if they give its number.
  if message.is_breaking and history.branches.get(at) is some(branch) {
    return message.issues.filter(
      issue => not branch.any(own => history.messages[own].issues.has(issue))
    )
  }

  message.issues
}

// The pairs of messages that belong together. A chore is tied to just one other message, or else
// "Update the docs for #1 and #2" would fold one feature into another.
fn ties(history: History, members: [Int]) -> List<(Int, Int)> {
  claim every tie in result { members.has(tie.0) and are_related(history, tie.0, tie.1) }

  var found = List<(Int, Int)>(), first_with = Map<Text, Int>()
  for at in members.sorted_by(at => history.messages[at].is_routine()) {
    invariant every tie in found { members.has(tie.0) and are_related(history, tie.0, tie.1) }
    invariant every topic, first in first_with { is_about(history, first, topic) }

    var others = [follow_ups.named_parent(history, at)].filter_map(parent => parent)
    for topic in topics(history, at) {
      invariant every other in others { are_related(history, at, other) }
      invariant every known, first in first_with { is_about(history, first, known) }

      if first_with.get(topic) is some(first) { others.push(first) } else { first_with[topic] = at }
    }

    if history.messages[at].is_routine() { others.truncate(1) }
    for other in others { found.push((at, other)) }
  }

  found
}

fn join(history: History, edit lead_of: List<Int>, one: Int, other: Int) {
  proved require are_leads(history, lead_of)
    and have_chores_last(history, lead_of)
    and are_tied(history, lead_of)
  proved require are_related(history, one, other)
  claim are_leads(history, lead_of)
    and have_chores_last(history, lead_of)
    and are_tied(history, lead_of)
  claim every at in 0..lead_of.size {
    if at != one and at != other and is_alone(old lead_of, at) { is_alone(lead_of, at) }
  }

  if not history.survives(one) or not history.survives(other) { return }
  (a, b) = (lead_of[one], lead_of[other])
  is_a_first =
    follow_ups.precedence(history.messages, a) < follow_ups.precedence(history.messages, b)
  (kept, dropped) = if is_a_first { (a, b) } else { (b, a) }
  lead_of = lead_of.map(lead => if lead == dropped { kept } else { lead })
}

pub fn Groups.new(take history: History) -> Groups {
  claim identical(result.history, history)

  stranded = follow_ups.stranded(history)
  var lead_of = List.filled_by(history.messages.size, at => at)
  members = lead_of.filter(at => history.survives(at) and not stranded.has(at))
  for (one, other) in ties(history, members) {
    if not stranded.has(other) { join(history, edit lead_of, one, other) }
  }

  Groups { history, lead_of, stranded }
}

// For each position, the messages that it leads, oldest first.
pub fn Groups.members(self) -> List<List<Int>> {
  claim result.size == @lead_of.size
  claim every lead in 0..result.size {
    every at in result[lead] { 0 <= at < result.size and @lead_of[at] == lead }
  }

  claim every at in 0..result.size { result[@lead_of[at]].count(member => member == at) == 1 }

  var found = List.filled(@lead_of.size, List<Int>())
  for at, lead in @lead_of {
    // A list has only messages that have been passed, and that its owner leads.
    invariant found.size == @lead_of.size and every own in 0..found.size {
      every member in found[own] { 0 <= member < at and @lead_of[member] == own }
    }

    // Each of those is there once.
    invariant every done in 0..at { found[@lead_of[done]].count(member => member == done) == 1 }

    found[lead].push(at)
  }

  found
}
