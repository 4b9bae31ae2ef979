import ./helpers { commit }

type Topic = tags | themes | sync
type Act = work(is_breaking: Bool) | revert(by_number: Bool)
type Acts = List<(Topic, Act)> where it.size <= 20

// If the log has dates, a revert may be of an earlier release's work, and so come first.
test "a revert by topic or number takes the work before it, and none after" (
  acts: Acts,
  has_dates: Bool,
  is_newest_first: Bool,
) {
  var parts = List<Text>(), shipped = List<(Topic, Text)>()
  for at, (topic, act) in acts {
    (hash, issue) = ("{1_000_000 + at}", "#{Int(topic) + 1}")
    subject = match act {
      :work(is_breaking) =>
        "feat{if is_breaking { "!" } else { "" }}: improve {topic.name} ({issue})"
      :revert(by_number) => "Revert {if by_number { issue } else { Text(topic.name) }}"
    }

    if act is :work(_) {
      shipped.push((topic, hash))
    } else if has_dates or shipped.any(work => work.0 == topic) {
      shipped.retain(work => work.0 != topic)
    } else {
      continue
    }

    parts.push(if has_dates { commit(hash, subject, day: at + 1) } else { "{hash} {subject}\n" })
  }

  if is_newest_first { parts.reverse() }
  history = History(messages.read(parts.join("")))
  is_asked = find(history, Choices {}).any(doubt => doubt.problem == :lookalike)
  left = List
    .filled_by(parts.size, at => at)
    .filter(at => history.survives(at) and history.messages[at].subject.depth == 0)
    .map(at => history.messages[at].hash)
  expect not (has_dates and is_asked)

  // With no dates, a log that reads as well backward is taken to be newest first.
  expect left.sorted() == shipped.map(work => work.1) or (is_asked and not is_newest_first)
}
