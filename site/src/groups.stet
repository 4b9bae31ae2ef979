// The second stage, which folds related changes into groups. A group is known by its lead, the
// change that gives it its title.
import ./follow_ups
import ./history { History }

pub type Groups {
  pub readonly history: History,
  // Each message's lead. One that's alone, or that doesn't survive, is its own.
  pub readonly lead_of: List<Int>,
  // Each follow-up to reverted work, with the change that it followed. It joins no group.
  pub readonly stranded: Map<Int, Int>,
}
  claim are_leads(@history, @lead_of)

// Each lead leads itself, and only survivors share a group.
pub spec fn are_leads(history: History, lead_of: [Int]) -> Bool {
  lead_of.size == history.messages.size and every at in 0..lead_of.size {
    0 <= lead_of[at] < lead_of.size
      and lead_of[lead_of[at]] == lead_of[at]
      and (lead_of[at] == at or (history.survives(at) and history.survives(lead_of[at])))
  }
}

// What a message may share with others in its group. With no issue, that's its very wording.
fn topics(history: History, at: Int) -> List<Text> {
  message = history.messages[at]
  if message.issues.is_empty() { return [message.signature] }

  // A breaking request's commits keep their own entries, even if they give its number.
  if message.is_breaking and history.branches.get(at) is some(branch) {
    return message.issues.filter(
      issue => not branch.any(own => history.messages[own].issues.has(issue))
    )
  }

  message.issues
}

// The pairs of messages that belong together. A chore is tied to just one other message, or else
// "Update the docs for #1 and #2" would fold one feature into another.
fn ties(history: History, members: [Int]) -> List<(Int, Int)> {
  var found = List<(Int, Int)>(), first_with = Map<Text, Int>()
  for at in members.sorted_by(at => history.messages[at].is_routine()) {
    var others = [follow_ups.named_parent(history, at)].filter_map(parent => parent)
    for topic in topics(history, at) {
      if first_with.get(topic) is some(first) { others.push(first) } else { first_with[topic] = at }
    }

    if history.messages[at].is_routine() { others.truncate(1) }
    for other in others { found.push((at, other)) }
  }

  found
}

fn join(history: History, edit lead_of: List<Int>, one: Int, other: Int) {
  proved require are_leads(history, lead_of)
  claim are_leads(history, lead_of)

  if not history.survives(one) or not history.survives(other) { return }
  (a, b) = (lead_of[one], lead_of[other])
  is_a_first =
    follow_ups.precedence(history.messages, a) < follow_ups.precedence(history.messages, b)
  (kept, dropped) = if is_a_first { (a, b) } else { (b, a) }
  lead_of = lead_of.map(lead => if lead == dropped { kept } else { lead })
}

pub fn Groups.new(take history: History) -> Groups {
  claim identical(result.history, history)

  stranded = follow_ups.stranded(history)
  var lead_of = List.filled_by(history.messages.size, at => at)
  members = lead_of.filter(at => history.survives(at) and not stranded.has(at))
  for (one, other) in ties(history, members) {
    if not stranded.has(other) { join(history, edit lead_of, one, other) }
  }

  Groups { history, lead_of, stranded }
}

// For each position, the messages that it leads, oldest first.
pub fn Groups.members(self) -> List<List<Int>> {
  claim result.size == @lead_of.size
  claim every lead in 0..result.size {
    every at in result[lead] { 0 <= at < result.size and @lead_of[at] == lead }
  }

  claim every at in 0..result.size { result[@lead_of[at]].count(member => member == at) == 1 }

  var found = List.filled(@lead_of.size, List<Int>())
  for at, lead in @lead_of { found[lead].push(at) }
  found
}
