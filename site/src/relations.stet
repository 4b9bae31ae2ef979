// Finds which messages belong together, before the maintainer's folds.
import ./follow_ups
import ./history { History }
import ./messages { Message }
import ./request_folds { RequestFolds }

// All that it goes by. The fields mean what they do in `Groups`.
pub data Relations {
  history: read History,
  request_folds: read RequestFolds,
  messages: [Message],
  borrowed: read Map<Int, Text>,
}

spec fn is_about(message: Message, topic: Str) -> Bool {
  message.cited_issues().has(topic) or message.issues.has(topic) or message.signature == topic
}

spec fn Relations.has_topic(self, at: Int, topic: Text) -> Bool {
  0 <= at < @messages.size and (is_about(@messages[at], topic) or @borrowed.get(at) == topic)
}

// One brought the other in or mends it, or they share an issue or their very wording.
pub spec fn Relations.are_related(self, one: Int, other: Int) -> Bool {
  0 <= one < @history.messages.size
    and 0 <= other < @history.messages.size
    and (@request_folds.folded.get(one)?.has(other) == true
      or @request_folds.folded.get(other)?.has(one) == true
      or follow_ups.mends(@history.messages[one], @history.messages[other])
      or follow_ups.mends(@history.messages[other], @history.messages[one])
      or any topic: Text { @has_topic(one, topic) and @has_topic(other, topic) })
}

// What a message may share with others in its group. With no issue, that's its very wording,
// unless it's in a folded request.
fn Relations.topics(self, at: Int) -> List<Text> {
  claim every topic in result { is_about(@messages[at], topic) }

  message = @messages[at]
  if message.is_folded() { return message.cited_issues() }
  if message.issues.is_empty() and not @request_folds.owners.has(at) { return [message.signature] }

  // An unfolded breaking request's commits keep their own entries, even if they give its number.
  var own_issues: List<Text> = message.issues
  if message.is_breaking and @history.marked_branches.get(at) is some(branch) {
    own_issues.retain(issue => not branch.any(own => @history.messages[own].issues.has(issue)))
  }

  own_issues
}

// The change that a message mends, and its topics. A release takes no change's line, so it has no
// tie to what came before it, though it may say that it mends a commit or closes an issue.
fn Relations.parent_and_topics(self, at: Int) -> (Int?, List<Text>) {
  claim if result.0 is some(parent) { @are_related(at, parent) }
  claim every topic in result.1 { is_about(@messages[at], topic) }

  var topics = @topics(at)
  if not @messages[at].is_announced_release() {
    return (follow_ups.named_parent(@history, at), topics)
  }

  topics.retain(topic => not @history.messages[..at].any(earlier => earlier.mentions(topic)))
  (none, topics)
}

// The pairs of messages that belong together. A chore is tied to just one other message, or else
// "Update the docs for #1 and #2" would fold one feature into another.
pub fn Relations.ties(self, members: [Int]) -> List<(Int, Int)> {
  proved require @messages.size == @history.messages.size
  claim every (one, other) in result { members.has(one) and @are_related(one, other) }

  var found = List<(Int, Int)>(), first_with = Map<Text, Int>()
  for at in members.sorted_by(at => @messages[at].is_routine()) {
    invariant every (one, other) in found { members.has(one) and @are_related(one, other) }
    invariant every topic, first in first_with { @has_topic(first, topic) }

    // The one tie of a chore in a request is to that request.
    if @messages[at].is_routine() and @request_folds.owners.has(at) { continue }
    (parent, topics) = @parent_and_topics(at)
    var others = [parent].filter_map(named => named), shared = topics
    if @borrowed.get(at) is some(issue) and not shared.has(issue) { shared.push(issue) }
    for topic in shared {
      invariant every other in others { @are_related(at, other) }
      invariant every known, first in first_with { @has_topic(first, known) }

      if first_with.get(topic) is some(first) { others.push(first) } else { first_with[topic] = at }
    }

    if @messages[at].is_routine() { others.truncate(1) }
    for other in others { found.push((at, other)) }
  }

  found
}
