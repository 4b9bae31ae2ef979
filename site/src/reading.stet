// Makes a message of each record in a pasted log.
import ./bodies
import ./dates
import ./footers
import ./hashes
import ./hosts { TitledMerge }
import ./issues
import ./messages { Message, Person, TitleMark, signature_of }
import ./records { Record }
import ./repeats
import ./subject { Subject }

fn read_person(text: Str) -> Person? {
  (name, address) = text.cut('<')
  email = (address else "").trim().trim_suffix(">")
  shown = if name.is_blank() { email.cut('@').0 } else { name.trim() }
  if shown.is_empty() { none } else { Person { name: shown, email: email.lower_ascii() } }
}

fn issues_of(subject: Subject, body: [Text]) -> List<Text> {
  issues.find((subject.issues + body.flat_map(line => issues.find_in_body_line(line))).join(" "))
}

// The signature and issues that a message with these words is recognized by.
spec fn identity(line: Str, body: [Text]) -> (Text, List<Text>) {
  opaque
  (signature_of(subject.read(line)), issues_of(subject.read(line), body))
}

// With no parents, a request's merge goes by its title.
pub spec fn lone_identity(line: Str, body: [Text]) -> (Text, List<Text>) {
  opaque
  match hosts.read_merge(line, body, 0) {
    some(request) => identity(request.title, request.lines)
    none => identity(line, body)
  }
}

fn from_record(record: Record) -> Message {
  claim (result.signature, result.issues) == identity(record.subject, record.body)

  subject = subject.read(record.subject)
  notes = footers.breaking_notes(record.body)
  people = [record.author] + footers.co_authors(record.body)
  named_hashes = subject.words.filter(word => subject.depth == 1 and hashes.looks_like_one(word))

  Message {
    line: record.line,
    hash: record.hash,
    parents: record.parents,
    date: dates.read(record.date),
    is_in_shortlog: record.is_in_shortlog,
    text: record.subject,
    signature: signature_of(subject),
    people: people.filter_map(person => read_person(person)),
    issues: issues_of(subject, record.body),
    is_breaking: subject.is_breaking or not notes.is_empty(),
    has_own_mark: mark_of(subject, record.subject) == :own or not notes.is_empty(),
    advice: notes.join(" "),
    doubtful_footers: record.doubtful_footers,
    reverted_hashes: bodies.reverted_hashes(record.body) + named_hashes,
    mended_hashes: bodies.mended_hashes(record.body),
    reverted_requests: bodies.reverted_requests(record.body),
    request_number: hosts.gitlab_number(record.subject, record.body) else "",
    is_mixed_squash: subject.depth == 0 and bodies.lists_revert_and_more(record.body),
    merges_shared_branch: hosts.read_subject(record.subject).is_from_shared_branch(),
    subject,
  }
}

// A revert isn't breaking for quoting a breaking title.
fn mark_of(title: Subject, text: Str) -> TitleMark {
  if not title.is_breaking { return :unmarked }
  if title.depth == 0 or subject.has_mark_outside_quotes(text) { return :own }
  if title.takes_away() { :unmarked } else { :quoted }
}

// A title in the subject is read as if it were in the body, so that a request's form makes no
// difference to the later stages. The merge is still traced and recognized by its own subject.
fn from_merge(record: Record, request: TitledMerge) -> Message {
  written = from_record(record)
  if request.title_place == :body { return written }
  bare = hosts.bare_words(request.number)
  usual = from_record(Record { ..record, subject: bare, body: request.lines })
  merge = Message { ..usual, text: written.text, signature: written.signature }

  // A subject that's just the title names no branch, and has no other words for a revert to quote.
  if request.title_place == :whole_subject {
    return Message { ..merge, subject: Subject { ..usual.subject, words: [] } }
  }

  Message { ..merge, subject: Subject { ..written.subject, title: bare, is_breaking: false } }
}

// In a log made with --first-parent, a pull request's merge is all there is of its work, so there
// the title is its subject.
fn read_message(record: Record, all: [Record]) -> Message {
  claim result.line == record.line and result.hash == record.hash
  claim if record.parents.is_empty() {
    (result.signature, result.issues) == lone_identity(record.subject, record.body)
  }

  request = hosts.read_merge(record.subject, record.body, record.parents.size)
    else return from_record(record)
  TitledMerge { number, title: text, lines, .. } = request
  merge = from_merge(record, request)
  branch_tip = record.parents.get(1) else ""
  if not all.any(other => hashes.are_same(other.hash, branch_tip)) {
    return Message {
      ..from_record(Record { ..record, subject: text, body: lines }),
      merges_shared_branch: request.is_from_shared_branch,
      merge_subject: merge.subject,
      request_number: number,
    }
  }

  // A title such as "BREAKING CHANGE: drop v1" has a mark, and isn't a footer as well.
  title = subject.read(text)
  below = lines[if title.is_breaking { 1 } else { 0 }..]
  Message {
    ..merge,
    issues: if merge.issues.has(number) { merge.issues } else { [number] + merge.issues },
    is_breaking: merge.subject.is_breaking or not footers.breaking_notes(below).is_empty(),
    title_mark: mark_of(title, text),
    request_title: title,
    title_text: text,
    merges_shared_branch: request.is_from_shared_branch,
    request_number: number,
    // Its description may repeat what its commit says, and then it's that commit which reverts.
    reverted_requests: [],
  }
}

// If the log has none of a revert's hashes, a rebase may have changed them all.
fn is_partly_in(all: [Record], reverted: [Text]) -> Bool {
  missing = reverted.filter(hash => not all.any(record => hashes.are_same(record.hash, hash)))
  missing.size < reverted.size and missing.any(hash => hashes.looks_like_one(hash))
}

fn has_only_some_requests(all: [Message], numbers: [Text]) -> Bool {
  0 < numbers.count(number => all.any(message => message.request_number == number)) < numbers.size
}

// The messages of a pasted log, in the order that they were pasted.
pub fn read(log: Str) -> List<Message> {
  spec found = records.read(log)

  // Each record becomes one message.
  claim result.size == found.size
  claim every at, record in found {
    result[at].line == record.line and result[at].hash == record.hash
  }

  // A line of a plain list reads the same, wherever it is and whatever else is in the log.
  claim every at, record in found {
    if record.hash == "" and record.parents.is_empty() {
      (result[at].signature, result[at].issues) == lone_identity(record.subject, record.body)
    }
  }

  all = repeats.with_fullest_copies(records.read(log))
  pasted = all.map(record => read_message(record, all))
  pasted.map(message => Message {
    ..message,
    reverts_beyond_log: is_partly_in(all, message.reverted_hashes)
      or has_only_some_requests(pasted, message.reverted_requests),
  })
}
