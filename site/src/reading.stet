// Makes a message of each record in a pasted log.
import ./bodies
import ./dates
import ./footers
import ./hashes
import ./hosts { TitledMerge }
import ./issues
import ./messages { Message, Person, signature_of }
import ./records { Record }
import ./repeats
import ./requests { Form, Request, Title, TitleMark }
import ./subject { Subject }

fn read_person(text: Str) -> Person? {
  (name, address) = text.cut('<')
  email = (address else "").trim().trim_suffix(">")
  shown = if name.is_blank() { email.cut('@').0 } else { name.trim() }
  if shown.is_empty() { none } else { Person { name: shown, email: email.lower_ascii() } }
}

// `given` are the issues in the subject.
fn issues_of(given: [Text], body: [Text]) -> List<Text> {
  issues.find((given + body.flat_map(line => issues.find_in_body_line(line))).join(" "))
}

// The signature and issues that a message with these words is recognized by.
spec fn identity(line: Str, body: [Text]) -> (Text, List<Text>) {
  opaque
  (signature_of(subject.read(line)), issues_of(subject.read(line).issues, body))
}

// With no parents, a request's merge goes by its title.
pub spec fn lone_identity(line: Str, body: [Text]) -> (Text, List<Text>) {
  opaque
  match hosts.read_merge(line, body, 0) {
    some(merge) => identity(merge.title, merge.lines)
    none => identity(line, body)
  }
}

// A revert isn't breaking for quoting a breaking title.
fn mark_of(title: Subject, text: Str) -> TitleMark {
  if not title.is_breaking { return :unmarked }
  if title.depth == 0 or subject.has_mark_outside_quotes(text) { return :own }
  if title.takes_away() { :unmarked } else { :quoted }
}

// The message that has a record's headers and these words, which for a merge may not be its own.
fn from_words(
  record: Record,
  text: Str,
  take subject: Subject,
  body: [Text],
  take request: Request,
) -> Message {
  notes = footers.breaking_notes(body)
  people = [record.author] + footers.co_authors(body)
  named_hashes = subject.words.filter(word => subject.depth == 1 and hashes.looks_like_one(word))

  Message {
    line: record.line,
    hash: record.hash,
    parents: record.parents,
    date: dates.read(record.date),
    is_in_shortlog: record.is_in_shortlog,
    text,
    signature: signature_of(subject),
    people: people.filter_map(person => read_person(person)),
    issues: issues_of(subject.issues, body),
    is_breaking: subject.is_breaking or not notes.is_empty(),
    has_own_mark: mark_of(subject, text) == :own or not notes.is_empty(),
    advice: notes.join(" "),
    doubtful_footers: record.doubtful_footers,
    reverted_hashes: bodies.reverted_hashes(body) + named_hashes,
    mended_hashes: bodies.mended_hashes(body),
    reverted_requests: bodies.reverted_requests(body),
    is_mixed_squash: subject.depth == 0 and bodies.lists_revert_and_more(body),
    subject,
    request,
  }
}

// A message that gives no request's title is read just as it's written.
fn as_written(record: Record) -> Message {
  claim (result.signature, result.issues) == identity(record.subject, record.body)

  said = hosts.read_subject(record.subject)
  request = Request {
    form: if said.number is none { :other } else { :untitled },
    number: hosts.gitlab_number(record.subject, record.body) else "",
    is_from_shared_branch: said.is_from_shared_branch(),
  }

  from_words(record, record.subject, subject.read(record.subject), record.body, request)
}

// A merge's subject less any title in it, so that the title's words and mark count just as they
// would in the body. What's left is what a revert can quote.
fn without_title(written: Subject, merge: TitledMerge) -> Subject {
  match merge.title_place {
    :body => written
    :part_of_subject => Subject {
      ..written,
      title: hosts.bare_words(merge.number),
      is_breaking: false,
    }
    :whole_subject => Subject {
      title: hosts.bare_words(merge.number),
      words: [],
      label: "",
      scope: "",
      kind: :merges,
      issues: [merge.number],
      is_breaking: false,
      is_fixup: false,
      depth: 0,
    }
  }
}

fn request_of(merge: TitledMerge, take form: Form) -> Request {
  Request { form, number: merge.number, is_from_shared_branch: merge.is_from_shared_branch }
}

// In a log made with --first-parent, a request's merge is all there is of its work, so there the
// title is its subject.
fn merge_without_commits(record: Record, merge: TitledMerge) -> Message {
  claim (result.signature, result.issues) == identity(merge.title, merge.lines)

  own = without_title(subject.read(record.subject), merge)
  is_untitled = hosts.read_subject(merge.title).number is not none
  request = request_of(merge, :without_commits(own, is_untitled))
  from_words(record, merge.title, subject.read(merge.title), merge.lines, request)
}

// The merge is routine, wherever its title is. It's still traced and recognized by its subject as
// that was written.
fn merge_with_commits(record: Record, merge: TitledMerge) -> Message {
  (written, said) = (subject.read(record.subject), subject.read(merge.title))
  own = without_title(written, merge)
  title = Title { text: merge.title, mark: mark_of(said, merge.title), subject: said }
  given: List<Text> = if merge.title_place == :body { copy written.issues } else { [merge.number] }
  cited = issues_of(given, merge.lines)

  // A title such as "BREAKING CHANGE: drop v1" has a mark, and isn't a footer as well.
  below = merge.lines[if title.subject.is_breaking { 1 } else { 0 }..]
  is_breaking = own.is_breaking or not footers.breaking_notes(below).is_empty()
  Message {
    ..from_words(record, record.subject, own, merge.lines, request_of(merge, :with_commits(title))),
    signature: signature_of(written),
    issues: if cited.has(merge.number) { cited } else { [merge.number] + cited },
    is_breaking,
    // Its description may repeat what its commit says, and then it's that commit which reverts.
    reverted_requests: [],
  }
}

fn read_message(record: Record, all: [Record]) -> Message {
  claim result.line == record.line and result.hash == record.hash
  claim if record.parents.is_empty() {
    (result.signature, result.issues) == lone_identity(record.subject, record.body)
  }

  merge = hosts.read_merge(record.subject, record.body, record.parents.size)
    else return as_written(record)
  branch_tip = record.parents.get(1) else ""
  if all.any(other => hashes.are_same(other.hash, branch_tip)) {
    merge_with_commits(record, merge)
  } else {
    merge_without_commits(record, merge)
  }
}

// If the log has none of a revert's hashes, a rebase may have changed them all.
fn is_partly_in(all: [Record], reverted: [Text]) -> Bool {
  missing = reverted.filter(hash => not all.any(record => hashes.are_same(record.hash, hash)))
  missing.size < reverted.size and missing.any(hash => hashes.looks_like_one(hash))
}

fn has_only_some_requests(all: [Message], numbers: [Text]) -> Bool {
  0 < numbers.count(number => all.any(message => message.request.number == number)) < numbers.size
}

// The messages of a pasted log, in the order that they were pasted.
pub fn read(log: Str) -> List<Message> {
  spec found = records.read(log)

  // Each record becomes one message.
  claim result.size == found.size
  claim every at, record in found {
    result[at].line == record.line and result[at].hash == record.hash
  }

  // A line of a plain list reads the same, wherever it is and whatever else is in the log.
  claim every at, record in found {
    if record.hash == "" and record.parents.is_empty() {
      (result[at].signature, result[at].issues) == lone_identity(record.subject, record.body)
    }
  }

  all = repeats.with_fullest_copies(records.read(log))
  pasted = all.map(record => read_message(record, all))
  pasted.map(message => Message {
    ..message,
    reverts_beyond_log: is_partly_in(all, message.reverted_hashes)
      or has_only_some_requests(pasted, message.reverted_requests),
  })
}
