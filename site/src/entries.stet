// Turns one group of changes into an entry of the notes.
import ./choices { Edit }
import ./kinds { Heading }
import ./messages { Message }

// One sentence of the notes, which speaks for the message at the position `at`.
pub data Line {
  key at: Int,
  text: Text,
  // The area of the project. The text starts with this and a colon, unless she has taken it out.
  scope: Text,
  advice: Text,
  is_breaking: Bool,
  is_reworded: Bool,
}

pub data Entry {
  key lead: Int,
  heading: Heading,
  // The positions of all the messages that it stands for.
  members: List<Int>,
  // The first is the lead's. The others are for members that need saying too.
  lines: List<Line>,
  issues: List<Text>,
}

// The maintainer can mark a change as breaking, but can't unmark one whose message says so.
pub fn is_breaking(message: Message, change: Edit) -> Bool {
  message.is_breaking or change.heading == :breaking
}

fn line_for(at: Int, message: Message, change: Edit) -> Line {
  claim result.at == at and result.is_breaking == is_breaking(message, change)
  claim result.text == words_for(message, change)

  Line {
    at,
    text: if change.wording == "" { message.sentence() } else { change.wording },
    scope: message.shown().scope,
    advice: if change.advice == "" { message.advice } else { change.advice },
    is_breaking: is_breaking(message, change),
    is_reworded: change.wording != "" or change.advice != "",
  }
}

// A follow-up folds away, unless it's news of its own or the maintainer wants it said.
fn wants_line(message: Message, change: Edit) -> Bool {
  match change.visibility {
    :shown => true
    :hidden => false
    :automatic => change.wording != "" or message.kind().is_news()
  }
}

// What the notes say for a message, if it has a line.
pub spec fn words_for(message: Message, change: Edit) -> Text {
  if change.wording != "" { change.wording } else { message.sentence() }
}

// A breaking message has a line. So has one that she has reworded or that's news, unless she hid it
// or another line already reads just the same.
pub spec fn speak_for(lines: [Line], at: Int, message: Message, change: Edit) -> Bool {
  needs_saying = change.visibility != :hidden and (change.wording != "" or message.kind().is_news())
  (if is_breaking(message, change) { lines.any(line => line.at == at and line.is_breaking) })
    and (if needs_saying { lines.any(line => line.text == words_for(message, change)) })
}

// Each line is a member's, in that member's words, and no member lacks a line that it needs.
pub spec fn say_enough(lines: [Line], messages: [Message], edits: [Edit], members: [Int]) -> Bool {
  (every at in members {
    0 <= at < messages.size and at < edits.size and speak_for(lines, at, messages[at], edits[at])
  })
    and every line in lines {
      members.has(line.at) and line.text == words_for(messages[line.at], edits[line.at])
    }
}

fn lines_of(messages: [Message], edits: [Edit], lead: Int, members: [Int]) -> List<Line> {
  proved require members.has(lead)
  claim say_enough(result, messages, edits, members)

  var lines: List<Line> = [line_for(lead, messages[lead], edits[lead])]
  for done, at in members {
    invariant say_enough(lines, messages, edits, [lead] + members[..done])

    if at == lead { continue }
    line = line_for(at, messages[at], edits[at])
    is_new = not lines.any(other => other.text == line.text)
    if line.is_breaking or (is_new and wants_line(messages[at], edits[at])) { lines.push(line) }
  }

  lines
}

fn heading_of(messages: [Message], edits: [Edit], lead: Int, members: [Int]) -> Heading {
  if members.any(at => is_breaking(messages[at], edits[at])) { return :breaking }
  edits[lead].heading else messages[lead].kind().heading
}

fn issues_of(messages: [Message], lead: Int, members: [Int]) -> List<Text> {
  var found: List<Text> = messages[lead].cited_issues()
  for at in members {
    // A chore may mention other features' issues too.
    if messages[at].is_routine() { continue }
    for issue in messages[at].cited_issues() {
      if not found.has(issue) { found.push(issue) }
    }
  }

  found
}

// `edits` has the maintainer's edit for each of the messages.
pub fn Entry.new(messages: [Message], edits: [Edit], lead: Int, members: [Int]) -> Entry {
  proved require members.has(lead)
  claim result.lead == lead and result.members == members
  claim say_enough(result.lines, messages, edits, members)
  claim (result.heading == :breaking) == members.any(at => is_breaking(messages[at], edits[at]))

  Entry {
    lead,
    members,
    heading: heading_of(messages, edits, lead, members),
    lines: lines_of(messages, edits, lead, members),
    issues: issues_of(messages, lead, members),
  }
}
