// Puts messages in order of time. A log may be pasted newest first, oldest first, or in pieces.
import ./merges { Graph }
import ./messages { Message }
import ./naming

const months: List<Text> = [
  "Jan", "Feb", "Mar", "Apr", "May", "Jun", "Jul", "Aug", "Sep", "Oct", "Nov", "Dec",
]

// Git's usual date or an ISO one, as text that sorts. The zone is too small to turn a log around.
fn sortable_date(date: Str) -> Text? {
  match date.words().list() {
    [_, month, day, time, year, ..] =>
      "{year}-{(try months.find(month) + 1).zero_pad(2)}-{day.pad_start(2, '0')} {time}"
    [day, ..] if day.count("-") >= 2 => Text(date)
    else => none
  }
}

// The dates that rise down the page, less those that fall.
fn rising_dates(messages: [Message]) -> Int {
  dates = messages.filter_map(message => sortable_date(message.date))
  var balance = 0
  for at in 1..dates.size {
    if dates[at] > dates[at - 1] { balance += 1 } else if dates[at] < dates[at - 1] { balance -= 1 }
  }

  balance
}

// A revert, with the messages that it has to come after: any one of them, or else all.
data Need { revert: Int, after: List<Int>, needs_all: Bool, is_sure: Bool }

fn quoted_depth(revert: Message, change: Message) -> Int {
  match change.request_title {
    some(title) if naming.quotes_title(revert, change) => title.depth
    else => change.subject.depth
  }
}

fn need_of(messages: [Message], graph: Graph, at: Int) -> Need? {
  named = try naming.named_by(messages, graph, at)
  revert = messages[at]
  is_by_subject = named.clue == :subject

  // A revert and its reversal name each other by subject, but the one in more quotes is later.
  after = named.positions.filter(
    other => not is_by_subject or quoted_depth(revert, messages[other]) < revert.subject.depth
  )
  first = try after.first()

  // If the hashes differ, this may be a new try at a change from an earlier release.
  is_sure = not is_by_subject or revert.reverted_hashes.is_empty() or messages[first].hash == ""
  Need { revert: at, after, needs_all: not is_by_subject, is_sure }
}

fn needs_of(messages: [Message], graph: Graph) -> List<Need> {
  var needs = List<Need>()
  for at in 0..messages.size {
    if need_of(messages, graph, at) is some(need) { needs.push(need) }
  }

  needs
}

// The dates decide, and then the reverts. With neither, it's newest first, as git prints it.
fn runs_oldest_first(messages: [Message], needs: [Need]) -> Bool {
  rising = rising_dates(messages)
  if rising != 0 { return rising > 0 }
  below = needs.count(need => need.after.all(other => other < need.revert))
  above = needs.count(need => need.after.all(other => other > need.revert))
  below > above
}

// Each message's place in time. A revert that would come too early is put just after its change.
fn places(messages: [Message]) -> List<(Int, Int)> {
  claim result.size == messages.size

  needs = needs_of(messages, Graph(messages))
  direction = if runs_oldest_first(messages, needs) { 1 } else { -1 }
  var found = List.filled_by(messages.size, at => (at * direction, 0))

  // Forged hashes can make reverts name each other in a ring, so the rounds are counted.
  for _ in 0..needs.size {
    var has_moved = false
    for need in needs {
      others = need.after.map(other => found[other])
      (place, step) = (if need.needs_all { others.max() } else { others.min() }) else continue
      if need.is_sure and found[need.revert] <= (place, step) {
        found[need.revert] = (place, step + 1)
        has_moved = true
      }
    }

    if not has_moved { break }
  }

  found
}

pub fn oldest_first(pasted: [Message]) -> List<Message> {
  claim is_permutation(result, pasted)

  found = places(pasted)
  by_line = Map.of(List.filled_by(pasted.size, at => at), at => (pasted[at].line, found[at]))
  pasted.sorted_by(message => by_line[message.line])
}
