// Turns one group of changes into an entry of the notes.
import ./choices { Edit }
import ./kinds { Heading }
import ./messages { Message }

// One sentence of the notes, which speaks for the message at the position `at`.
pub data Line {
  key at: Int,
  text: Text,
  // The area of the project. The text starts with this and a colon, unless she has taken it out.
  scope: Text,
  advice: Text,
  // The message that the advice is from, which may be another that shares this line.
  advice_at: Int,
  is_breaking: Bool,
  is_reworded: Bool,
}

pub data Entry {
  key lead: Int,
  heading: Heading,
  // The positions of all the messages that it stands for.
  members: List<Int>,
  // The first is the lead's. The others are for members that need saying too.
  lines: List<Line>,
  issues: List<Text>,
}

// The maintainer can mark a change as breaking, but can't unmark one whose message says so.
pub fn is_breaking(message: Message, change: Edit) -> Bool {
  message.is_breaking or change.heading == :breaking
}

fn line_for(at: Int, message: Message, change: Edit) -> Line {
  claim result.at == at and result.is_breaking == is_breaking(message, change)
  claim result.text == words_for(message, change)

  Line {
    at,
    text: if change.wording == "" { message.sentence() } else { change.wording },
    scope: message.shown().scope,
    advice: if change.advice == "" { message.advice } else { change.advice },
    advice_at: at,
    is_breaking: is_breaking(message, change),
    is_reworded: change.wording != "" or change.advice != "",
  }
}

// A follow-up folds away, unless it's news of its own or the maintainer wants it said.
fn wants_line(message: Message, change: Edit) -> Bool {
  match change.visibility {
    :shown => true
    :hidden => false
    :automatic => change.wording != "" or message.kind().is_news()
  }
}

// What the notes say for a message, if it has a line.
pub spec fn words_for(message: Message, change: Edit) -> Text {
  if change.wording != "" { change.wording } else { message.sentence() }
}

// The line reads just as this message would. Or it's a request's title that did so before she
// reworded it, since to give the commit a line then would bring back the words that she replaced.
pub fn says(messages: [Message], line: Line, message: Message, change: Edit) -> Bool {
  // The claims let such a line speak for the message, so this mustn't take in any other.
  claim if result and line.text != words_for(message, change) {
    change.wording == ""
      and messages[line.at].request.title() is not none
      and messages[line.at].sentence() == message.sentence()
  }

  if change.wording != "" { return line.text == change.wording }
  line.text == message.sentence()
    or (messages.get(line.at) is some(title)
      and title.is_folded()
      and title.sentence() == message.sentence())
}

fn has_request(messages: [Message], members: [Int]) -> Bool {
  members.any(at => messages.get(at)?.is_folded() == true)
}

// A breaking message has a line of its own, or in a request's entry, one that says the same.
pub spec fn warns_of(
  line: Line,
  messages: [Message],
  members: [Int],
  at: Int,
  change: Edit,
) -> Bool {
  line.is_breaking
    and says(messages, line, messages[at], change)
    and (line.at == at or has_request(messages, members))
}

// A line warns of a breaking message. One says what she has reworded or what's news, unless she
// hid it.
pub spec fn speak_for(
  lines: [Line],
  messages: [Message],
  members: [Int],
  at: Int,
  change: Edit,
) -> Bool {
  message = messages[at]
  needs_saying = change.visibility != :hidden and (change.wording != "" or message.kind().is_news())
  (if is_breaking(message, change) {
    lines.any(line => warns_of(line, messages, members, at, change))
  }) and (if needs_saying { lines.any(line => says(messages, line, message, change)) })
}

// Each line is a member's, in that member's words.
spec fn are_own_words(lines: [Line], messages: [Message], edits: [Edit], members: [Int]) -> Bool {
  every line in lines {
    members.has(line.at)
      and 0 <= line.at < min(messages.size, edits.size)
      and line.text == words_for(messages[line.at], edits[line.at])
  }
}

// So they are, and no member lacks a line that it needs.
pub spec fn say_enough(lines: [Line], messages: [Message], edits: [Edit], members: [Int]) -> Bool {
  are_own_words(lines, messages, edits, members) and every at in members {
    0 <= at < min(messages.size, edits.size) and speak_for(lines, messages, members, at, edits[at])
  }
}

// One line can only give one piece of advice.
fn has_room_for_advice(messages: [Message], edits: [Edit], line: Line, other: Line) -> Bool {
  is_same_footer =
    edits[other.at].advice == "" and messages[other.at].advice == messages[line.advice_at].advice
  other.advice == "" or line.advice == "" or other.advice == line.advice or is_same_footer
}

// The line takes on the mark of a breaking one that says the same, and its advice if it has none.
fn Line.warning_of(self, other: Line) -> Line {
  if @advice != "" or other.advice == "" { return Line { ..self, is_breaking: true } }
  Line {
    ..self,
    is_breaking: true,
    advice: other.advice,
    advice_at: other.at,
    is_reworded: @is_reworded or other.is_reworded,
  }
}

// Gives a member the line that it needs, unless one of those so far will do.
fn add_line(edit lines: List<Line>, messages: [Message], edits: [Edit], members: [Int], at: Int) {
  proved require members.has(at) and are_own_words(lines, messages, edits, members)
  claim are_own_words(lines, messages, edits, members)
  claim 0 <= at < min(messages.size, edits.size)
    and speak_for(lines, messages, members, at, edits[at])

  // No line loses its words or its mark.
  claim every earlier in old lines {
    any line in lines {
      line.at == earlier.at
        and line.text == earlier.text
        and (line.is_breaking or not earlier.is_breaking)
    }
  }

  (message, change) = (messages[at], edits[at])
  line = line_for(at, message, change)
  if not line.is_breaking {
    is_new = not lines.any(other => says(messages, other, message, change))
    if is_new and wants_line(message, change) { lines.push(line) }
    return
  }

  shared = lines.find_where(
    other => says(messages, other, message, change)
      and has_room_for_advice(messages, edits, other, line)
  )
  if shared is some(place) and has_request(messages, members) {
    lines[place] = lines[place].warning_of(line)
  } else {
    lines.push(line)
  }
}

fn lines_of(messages: [Message], edits: [Edit], lead: Int, members: [Int]) -> List<Line> {
  proved require members.has(lead)
  claim say_enough(result, messages, edits, members)

  titles_first = members.sorted_by(at => not messages[at].is_folded())
  var lines: List<Line> = [line_for(lead, messages[lead], edits[lead])]
  for done, at in titles_first {
    invariant are_own_words(lines, messages, edits, members)
    invariant every past in [lead] + titles_first[..done] {
      0 <= past < min(messages.size, edits.size)
        and speak_for(lines, messages, members, past, edits[past])
    }

    if at != lead { add_line(edit lines, messages, edits, members, at) }
  }

  lines
}

fn heading_of(messages: [Message], edits: [Edit], lead: Int, members: [Int]) -> Heading {
  if members.any(at => is_breaking(messages[at], edits[at])) { return :breaking }
  edits[lead].heading else messages[lead].kind().heading
}

fn issues_of(messages: [Message], own_lead_of: [Int], lead: Int, members: [Int]) -> List<Text> {
  var found: List<Text> = messages[lead].cited_issues()
  for at in members {
    // A chore may mention other features' issues too, so it only gives those of an entry that it
    // led.
    if messages[at].is_routine() and own_lead_of[at] != at { continue }
    for issue in messages[at].cited_issues() {
      if not found.has(issue) { found.push(issue) }
    }
  }

  found
}

// `edits` has the maintainer's edit for each of the messages, and `own_lead_of` its lead before her
// folds.
pub fn Entry.new(
  messages: [Message],
  edits: [Edit],
  own_lead_of: [Int],
  lead: Int,
  members: [Int],
) -> Entry {
  proved require members.has(lead)
  claim result.lead == lead and result.members == members
  claim say_enough(result.lines, messages, edits, result.members)
  claim (result.heading == :breaking) == members.any(at => is_breaking(messages[at], edits[at]))

  Entry {
    lead,
    members,
    heading: heading_of(messages, edits, lead, members),
    lines: lines_of(messages, edits, lead, members),
    issues: issues_of(messages, own_lead_of, lead, members),
  }
}
