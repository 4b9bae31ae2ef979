import ./log_helpers { commit }
import ./stage_helpers { history_of }

type Topic = tags | themes | sync
type Act = work(is_breaking: Bool) | revert(by_number: Bool)
type Acts = List<(Topic, Act)> where it.size <= 20

// If the log has dates, a revert may be of an earlier release's work, and so come first.
test "a revert by topic or number takes the work before it, and none after" (
  acts: Acts,
  has_dates: Bool,
  is_newest_first: Bool,
) {
  var parts = List<Text>(), shipped = List<(Topic, Text)>()
  for at, (topic, act) in acts {
    (hash, issue) = ("{1_000_000 + at}", "#{Int(topic) + 1}")
    subject = match act {
      :work(is_breaking) =>
        "feat{if is_breaking { "!" } else { "" }}: improve {topic.name} ({issue})"
      :revert(by_number) => "Revert {if by_number { issue } else { Text(topic.name) }}"
    }

    if act is :work(_) {
      shipped.push((topic, hash))
    } else if has_dates or shipped.any(work => work.0 == topic) {
      shipped.retain(work => work.0 != topic)
    } else {
      continue
    }

    parts.push(if has_dates { commit(hash, subject, day: at + 1) } else { "{hash} {subject}\n" })
  }

  if is_newest_first { parts.reverse() }
  history = history_of(parts.join(""))
  is_asked = find(history, Choices {}).any(doubt => doubt.problems.has(:lookalike))
  left = List
    .filled_by(parts.size, at => at)
    .filter(at => history.survives_reverts(at) and history.messages[at].subject.depth == 0)
    .map(at => history.messages[at].hash)
  expect not (has_dates and is_asked)

  // With no dates, a log that reads as well backward is taken to be newest first.
  expect left.sorted() == shipped.map(work => work.1) or (is_asked and not is_newest_first)
}

// A quoted mark is the reverted change's, and not the revert's own.
table Wording | message: Str                                | is_breaking: Bool {
  plain       | `Revert "Part 0"`                           | false
  quoted_mark | `Revert "feat!: part 0"`                    | false
  bang        | "revert!: part 0"                           | true
  tag         | `Revert "Part 0" [breaking]`                | true
  footer      | "Revert part 0\n\nBREAKING CHANGE: Export." | true
  no_verb     | "Back out the parts"                        | false
}

type Count = Int where 0 <= it <= 3

test "what a revert takes from an earlier release is never dropped in silence" (
  wording: Wording,
  more_in_log: Count,
  released: Count,
) {
  in_log = List.filled_by(more_in_log + 1, at => "{1_000_000 + at}")
  named = in_log + List.filled_by(released, at => "{9_000_000 + at}")
  log = commit("2222222", "{wording.message}\n\nThis reverts commits {named.join(", ")}.")
    + in_log.map(hash => commit(hash, "feat!: part {hash}")).join("")

  history = history_of(log)
  left = List.filled_by(in_log.size + 1, at => at).filter(at => history.survives_reverts(at))
  is_announced = released > 0 and wording.is_breaking
  expect left == if is_announced { [in_log.size] } else { [] }
  expect left.all(at => history.messages[at].is_breaking)
  expect find(history, Choices {}).size == if released > 0 and not is_announced { 1 } else { 0 }
}

table Setting | before: Str | is_indented: Bool {
  bare        | ""          | false
  after_blank | "\n"        | false
  bullet      | "- "        | false
  hash        | "1234abc "  | false
  spaces      | "  "        | true
  tab         | "\t"        | true
}

type Place = Int where 0 <= it <= 5

test "a breaking line anywhere in a list is announced or quoted, unless it's an indented footer" (
  reverts: Count,
  place: Place,
  setting: Setting,
  is_by_topic: Bool,
  is_newest_first: Bool,
) {
  var lines: List<Text> = ["fix: crash", "feat: add tags"]
  for _ in 0..reverts { lines.push("Revert \"{lines[lines.size - 1]}\"") }
  if is_by_topic and reverts == 1 { lines[2] = "Revert tags" }
  if is_newest_first { lines.reverse() }
  line = "BREAKING CHANGE{each(":", " -")} drop Node 18"
  lines.insert(place % (lines.size + 1), "{setting.before}{line}")

  history = history_of(lines.join("\n"))
  holder = history.messages.find_where(message => message.is_breaking) else panic("it's read")
  is_lost = not history.survives_reverts(holder) and not setting.is_indented
  expect find(history, Choices {}).size == if is_lost or lines.has("Revert tags") { 1 } else { 0 }
}
