// A change message, with all that its subject and body say about it.
import ./dates
import ./hashes
import ./hosts { Request }
import ./issues
import ./kinds { Kind }
import ./markdown
import ./records { Record }
import ./subject { Subject }

const markup = ascii_set("#*- ")
const breaking_names: List<Text> = ["breaking change", "breaking-change", "breaking changes"]

// A template is often filled in to say that there's nothing to report.
const denials: List<Text> = ["none", "no", "n/a"]

pub data Person { name: Text, email: Text = "" }

// The breaking mark in a pull request's title. It's `quoted` if the title puts back a change that
// had it, as in `Reapply "feat!: drop v1"`.
pub type TitleMark = unmarked | own | quoted

pub data Message {
  // Where it starts in the pasted text, counting from 1.
  line: Int,
  // This is empty if the log has no hashes.
  hash: Text,
  parents: List<Text>,
  date: Moment?,
  is_in_shortlog: Bool,
  // The subject line, as it was written.
  text: Text,
  subject: Subject,
  // This is the same for subjects that differ only in case, punctuation and references.
  signature: Text,
  // The author, and then any co-authors.
  people: List<Person>,
  issues: List<Text>,
  // A mark in a request's title only sets this once the History has found that the title is needed.
  is_breaking: Bool,
  // It's breaking by a footer, or by a mark that isn't in a subject which it quotes.
  has_own_mark: Bool,
  // What its breaking footers and sections tell users.
  advice: Text,
  // Those of its footers that may really be commits of their own.
  doubtful_footers: List<Text>,
  // The commits that it says it reverts, and those that it says it mends.
  reverted_hashes: List<Text>,
  mended_hashes: List<Text>,
  // The numbers of the GitLab requests that it says it reverts.
  reverted_requests: List<Text>,
  // Its subject isn't a revert's, and its body lists both a revert and other work.
  is_mixed_squash: Bool,
  // Some of the commits or requests that it reverts are in the log, and others aren't.
  reverts_beyond_log: Bool = false,
  // For the merge of a pull request whose commits are in the log, the request's title.
  request_title: Subject? = none,
  title_text: Text = "",
  title_mark: TitleMark = :unmarked,
  // The request that it's the merge of, or that it may be the squash of. Otherwise it's empty.
  request_number: Text,
  // It's the merge of a branch such as "develop", and so is taken for a whole release.
  merges_shared_branch: Bool,
  // For a merge that has taken its request's title as its subject, the subject that it had.
  merge_subject: Subject? = none,
  // The lines of the change that the maintainer says it reverts.
  paired_lines: List<Int> = [],
}

// A fixup or a revert quotes another subject, so the kind that's written there isn't its own.
pub fn Message.kind(self) -> Kind {
  if @subject.is_fixup { return :housekeeping }

  // A merge is routine, but to revert one takes away all that it brought in.
  is_routine_work = @subject.kind.is_chore() and @subject.kind != :merges
  if @subject.takes_away() and not is_routine_work { :removal } else { @subject.kind }
}

// A breaking change is never routine, whatever its kind.
pub fn Message.is_routine(self) -> Bool {
  // The claims let a routine message be hidden, so this mustn't take in any news.
  claim if result { not @is_breaking }
  claim if result and not @subject.is_fixup {
    @subject.kind is not (:feature | :removal | :security | :improvement | :fix | :other)
  }

  @kind().is_chore() and not @is_breaking
}

// A merge has no work of its own. The subject alone can't show that, as in "Merge tag clouds".
pub fn Message.is_merge(self) -> Bool { @parents.size > 1 and @kind() == :merges }

// It's a merge even if it reads as the work that it brings in. The subject only decides where the
// log gives no parents.
pub fn Message.is_any_merge(self) -> Bool {
  claim if @parents.size > 1 { result }
  claim if @parents.size == 1 { not result }

  if @parents.is_empty() {
    @kind() == :merges or @merge_subject is not none
  } else {
    @parents.size > 1
  }
}

pub fn Message.is_marked(self) -> Bool { @is_breaking or @title_mark != :unmarked }

// It gives a hash or a request's number as something that it reverts.
pub fn Message.cites_reverted(self) -> Bool {
  not @reverted_hashes.is_empty() or not @reverted_requests.is_empty()
}

// It reverts some of an earlier release along with some of this one, and says that that's breaking.
pub fn Message.breaks_earlier_release(self) -> Bool { @reverts_beyond_log and @has_own_mark }

// The subject that readers are given. A breaking merge reads as its request's title.
pub fn Message.shown(self) -> read Subject {
  if @is_breaking and @request_title is some(title) { title } else { @subject }
}

pub fn Message.title(self) -> Text {
  shown = @shown()
  if shown.takes_away() { "Reverted: {shown.title}" } else { shown.title }
}

// What the notes say of it, unless it's reworded.
pub fn Message.sentence(self) -> Text {
  if @shown().scope.is_empty() { @title() } else { "{@shown().scope}: {@title()}" }
}

pub fn Message.cited_issues(self) -> List<Text> {
  @shown().issues + @issues.filter(issue => not @shown().issues.has(issue))
}

// A request's merge, as it would read if the request had been squashed. With no title, its kind
// isn't known. Any other message stays as it is, and so does the merge that brings in a revert.
pub fn Message.as_squashed(self) -> Message {
  title = @request_title else {
    if hosts.number_in_subject(@text) is none { return self }
    return Message { ..self, subject: Subject { ..@subject, kind: :other } }
  }

  if title.depth > 0 { return self }
  Message {
    ..self,
    subject: title,
    signature: signature_of(title),
    issues: title.issues + @issues.filter(issue => not title.issues.has(issue)),
    is_breaking: @is_marked(),
  }
}

// A request's merge, as the lead of its commits. A title that shows no kind takes theirs. What the
// merge is recognized by stays the same, so her edits find it whether or not it's folded.
pub fn Message.as_folded(self, commits_kind: Kind) -> Message {
  title = @request_title else return self
  Message {
    ..self,
    text: @title_text,
    subject: Subject {
      ..title,
      kind: if title.kind == :other { commits_kind } else { title.kind },
    },
    merge_subject: @subject,
    is_breaking: @is_marked(),
  }
}

pub fn Message.is_folded(self) -> Bool { @request_title is not none and @merge_subject is not none }

// The merge of a request that's neither folded nor announced as breaking.
pub fn Message.is_bare_merge(self) -> Bool {
  @request_title is not none and not @is_folded() and not @is_breaking
}

// The merge of a shared branch that has an entry, for being breaking or all that the log shows.
pub fn Message.is_announced_release(self) -> Bool { @merges_shared_branch and not @is_routine() }

// It gives the issue itself, or in its request's title.
pub fn Message.mentions(self, issue: Str) -> Bool {
  @issues.has(issue) or @request_title?.issues.has(issue) == true
}

// This is false unless the log dates them both.
pub fn Message.is_later_than(self, other: Message) -> Bool {
  @date is some(own) and other.date is some(theirs) and own > theirs
}

pub fn Message.author(self) -> Text { @people.first()?.name else "" }

fn signature_of(subject: Subject) -> Text {
  marks = "{subject.depth}{if subject.is_fixup { "!" } else { "" }}"
  "{marks} {subject.label}: {subject.words.join(" ")}"
}

fn read_person(text: Str) -> Person? {
  (name, address) = text.cut('<')
  email = (address else "").trim().trim_suffix(">")
  shown = if name.is_blank() { email.cut('@').0 } else { name.trim() }
  if shown.is_empty() { none } else { Person { name: shown, email: email.lower_ascii() } }
}

fn footer_value(line: Str, names: [Text], separator: Str = ":") -> Str? {
  (name, some(value)) = line.cut_text(separator) else return none
  is_wanted = names.any(wanted => name.trim_chars(markup).equals_no_case_ascii(wanted))
  if is_wanted { value.trim_prefix("**").trim() } else { none }
}

// A squashed commit lists its parts' subjects, so "* feat!: …" counts as a footer too.
fn breaking_footer(line: Str) -> Str? {
  if line.trim_chars(markup) is "BREAKING CHANGE" | "BREAKING CHANGES" { return "" }
  if line.first_bytes(2) is "* " | "- " and line.cut_text("!: ") is (_, some(rest)) {
    part = line[2..]
    if subject.has_bang(part) and subject.has_mark_outside_quotes(part) { return rest }
  }

  footer_value(line, breaking_names)
    else footer_value(line, ["breaking"])
    else footer_value(line, breaking_names, separator: " - ")
}

fn is_other_footer(line: Str) -> Bool {
  line.cut(':').0.lower_ascii().ends_with("-by")
    or not issues.find_in_body_line(line).is_empty()
    or hosts.number_in_footer(line) is not none
}

// The text of a BREAKING CHANGE footer, which runs to the end of its paragraph.
fn footer_note(line: Str, below: [Text]) -> Text? {
  var note: Text = try breaking_footer(line)
  for next in below {
    if breaking_footer(next) is not none or is_other_footer(next) { break }
    if next.is_empty() and not note.is_empty() { break }
    note = "{note} {next}".trim()
  }

  if denials.has(note.lower_ascii().trim_suffix(".")) { none } else { note }
}

fn breaking_heading(lines: [Text], at: Int) -> markdown.Heading? {
  heading = try markdown.heading_at(lines, at)
  if heading.name.lower_ascii() is "breaking change" | "breaking changes" { heading } else { none }
}

// A section ends at the next heading, or at a breaking footer, which speaks for itself. Where
// headings aren't underlined, a line above a rule is taken for the section's own.
fn end_of_section(lines: [Text], heading: markdown.Heading) -> Int {
  for at in heading.end..lines.size {
    is_heading = markdown.heading_at(lines, at) is some(next)
      and (heading.is_underlined or not next.is_underlined)
    if is_heading or breaking_footer(lines[at]) is not none { return at }
  }

  lines.size
}

// Git and the hosts add such lines to a body, where they fall in its last section.
fn is_trailer(line: Str) -> Bool {
  line.cut(' ').0.lower_ascii().ends_with("-by:")
    or issues.is_only_link(line)
    or hosts.number_in_footer(line) is not none
    or markdown.is_rule(line)
}

fn reports_nothing(line: Str) -> Bool {
  words = line.trim_chars(ascii_set("*_-. ")).lower_ascii()
  words is "" | "no breaking changes" or denials.has(words)
}

// The first paragraph of a "Breaking changes" section, unless the section has nothing to report.
fn section_note(section: [Text]) -> Text? {
  lines = section
    .filter(line => not is_trailer(line))
    .filter_map(line => Text(try markdown.without_box(line)))
  if lines.all(line => reports_nothing(line)) { return none }
  lines.join("\n").trim().cut_text("\n\n").0.replace("\n", " ")
}

// The advice of each BREAKING CHANGE footer, and of each section under such a heading.
fn breaking_notes(body: [Text]) -> List<Text> {
  shown = markdown.without_comments(body)
  var notes = List<Text?>(), section_end = 0
  for at, line in body {
    if at < section_end { continue }
    if breaking_heading(shown, at) is some(heading) {
      section_end = end_of_section(shown, heading)

      // A line that was all comment doesn't end a paragraph.
      var section = List<Text>()
      for own in heading.end..section_end {
        if shown[own] != "" or body[own] == "" { section.push(shown[own]) }
      }

      notes.push(section_note(section))
    } else if breaking_heading(body, at) is none {
      notes.push(footer_note(line, body[at + 1..]))
    }
  }

  notes.filter_map(note => note)
}

// A body's own words, on one line and in lower case. What it quotes is another message's, so only
// the quote's mark is left.
fn own_words(body: [Text]) -> Text {
  body.map(line => if line.starts_with(">") { ">" } else { line }).join(" ").lower_ascii()
}

// The hashes listed after "This reverts commit". The one after ", reversing changes made to" is
// the branch that a merge went into, and stays.
fn reverted_hashes(body: [Text]) -> List<Text> {
  var found = List<Text>()
  for sentence in own_words(body).split_text("this reverts commit")[1..] {
    for word in sentence.trim_prefix("s").words() {
      hash = word.trim_chars(ascii_set(".,;:"))
      if hashes.is_hex(hash) { found.push(hash) } else if hash is not ("and" | "" | "-") { break }
      if word.ends_with(".") { break }
    }
  }

  found
}

// The number in each "This reverts merge request !20", which may have its project's name before it.
fn reverted_requests(body: [Text]) -> List<Text> {
  own_words(body)
    .split_text("this reverts merge request")[1..]
    .filter_map(rest => issues.read("!{try rest.trim().cut(' ').0.cut('!').1}"))
}

// A squash lists each of its commits on a line that begins "* ".
fn lists_revert_and_more(body: [Text]) -> Bool {
  are_reverts = body
    .filter_map(line => Text(try line.strip_prefix("* ")))
    .map(line => subject.read(line).depth > 0 or line.lower_ascii().starts_with("this reverts "))
  are_reverts.has(true) and are_reverts.has(false)
}

fn mended_hashes(body: [Text]) -> List<Text> {
  body.filter(line => issues.is_linking_word(line.cut(' ').0)).flat_map(line => hashes.find(line))
}

fn issues_of(subject: Subject, body: [Text]) -> List<Text> {
  issues.find((subject.issues + body.flat_map(line => issues.find_in_body_line(line))).join(" "))
}

// The signature and issues that a message with these words is recognized by.
spec fn identity(line: Str, body: [Text]) -> (Text, List<Text>) {
  opaque
  (signature_of(subject.read(line)), issues_of(subject.read(line), body))
}

// With no parents, a request's merge goes by its title.
pub spec fn lone_identity(line: Str, body: [Text]) -> (Text, List<Text>) {
  opaque
  match hosts.request_of(line, body, 0) {
    some(request) => identity(request.title, request.lines)
    none => identity(line, body)
  }
}

fn from_record(record: Record) -> Message {
  claim (result.signature, result.issues) == identity(record.subject, record.body)

  subject = subject.read(record.subject)
  notes = breaking_notes(record.body)
  co_authors =
    record.body.filter_map(line => read_person(try footer_value(line, ["co-authored-by"])))
  named_hashes = subject.words.filter(word => subject.depth == 1 and hashes.looks_like_one(word))

  Message {
    line: record.line,
    hash: record.hash,
    parents: record.parents,
    date: dates.read(record.date),
    is_in_shortlog: record.is_in_shortlog,
    text: record.subject,
    signature: signature_of(subject),
    people: [record.author].filter_map(author => read_person(author)) + co_authors,
    issues: issues_of(subject, record.body),
    is_breaking: subject.is_breaking or not notes.is_empty(),
    has_own_mark: mark_of(subject, record.subject) == :own or not notes.is_empty(),
    advice: notes.join(" "),
    doubtful_footers: record.doubtful_footers,
    reverted_hashes: reverted_hashes(record.body) + named_hashes,
    mended_hashes: mended_hashes(record.body),
    reverted_requests: reverted_requests(record.body),
    request_number: hosts.gitlab_number(record.subject, record.body) else "",
    is_mixed_squash: subject.depth == 0 and lists_revert_and_more(record.body),
    merges_shared_branch: hosts.merges_shared_branch(record.subject),
    subject,
  }
}

// A revert isn't breaking for quoting a breaking title.
fn mark_of(title: Subject, text: Str) -> TitleMark {
  if not title.is_breaking { return :unmarked }
  if title.depth == 0 or subject.has_mark_outside_quotes(text) { return :own }
  if title.takes_away() { :unmarked } else { :quoted }
}

// A title in the subject is read as if it were in the body, so that a request's form makes no
// difference to the later stages. The merge is still traced and recognized by its own subject.
fn from_merge(record: Record, request: Request) -> Message {
  written = from_record(record)
  if not request.is_titled_in_subject { return written }
  bare = hosts.bare_subject(request.number)
  usual = from_record(Record { ..record, subject: bare, body: request.lines })
  merge = Message { ..usual, text: written.text, signature: written.signature }

  // A subject that's just the title names no branch, and has no other words for a revert to quote.
  if hosts.number_in_subject(record.subject) is none {
    return Message {
      ..merge,
      subject: Subject { ..usual.subject, words: [] },
      merges_shared_branch: hosts.is_shared_branch(request.lines[0]),
    }
  }

  Message {
    ..merge,
    subject: Subject { ..written.subject, title: bare, is_breaking: false },
    merges_shared_branch: written.merges_shared_branch,
  }
}

// In a log made with --first-parent, a pull request's merge is all there is of its work, so there
// the title is its subject.
fn read_message(record: Record, all: [Record]) -> Message {
  claim result.line == record.line and result.hash == record.hash
  claim if record.parents.is_empty() {
    (result.signature, result.issues) == lone_identity(record.subject, record.body)
  }

  request = hosts.request_of(record.subject, record.body, record.parents.size)
    else return from_record(record)
  Request { number, title: text, lines, .. } = request
  merge = from_merge(record, request)
  branch_tip = record.parents.get(1) else ""
  if not all.any(other => hashes.are_same(other.hash, branch_tip)) {
    return Message {
      ..from_record(Record { ..record, subject: text, body: lines }),
      merges_shared_branch: merge.merges_shared_branch,
      merge_subject: merge.subject,
      request_number: number,
    }
  }

  // A title such as "BREAKING CHANGE: drop v1" has a mark, and isn't a footer as well.
  title = subject.read(text)
  footers = lines[if title.is_breaking { 1 } else { 0 }..]
  Message {
    ..merge,
    issues: if merge.issues.has(number) { merge.issues } else { [number] + merge.issues },
    is_breaking: merge.subject.is_breaking or not breaking_notes(footers).is_empty(),
    title_mark: mark_of(title, text),
    request_title: title,
    title_text: text,
    request_number: number,
    // Its description may repeat what its commit says, and then it's that commit which reverts.
    reverted_requests: [],
  }
}

// Two pastes may give one commit in two formats. Each copy is read from the fullest, so that a
// footer or a parent isn't missed.
fn with_fullest_copies(all: [Record]) -> List<Record> {
  claim result.size == all.size
  claim every at, record in all {
    result[at].line == record.line
      and result[at].hash == record.hash
      and (if record.hash == "" { result[at] == record })
  }

  var fullest = Map<Text, Record>()
  for record in all {
    if record.hash.size < 7 { continue }
    edit best = fullest.get_or_insert(record.hash.first_bytes(7), record)
    parents = copy (if record.parents.size > best.parents.size { record } else { best }).parents
    if record.body.size > best.body.size { best = record }
    best.parents = parents
  }

  all.map(record => match fullest.get(record.hash.first_bytes(7)) {
    some(best) if hashes.are_same(best.hash, record.hash) => Record {
      ..best,
      line: record.line,
      hash: record.hash,
    }
    else => record
  })
}

// If the log has none of a revert's hashes, a rebase may have changed them all.
fn is_partly_in(all: [Record], reverted: [Text]) -> Bool {
  missing = reverted.filter(hash => not all.any(record => hashes.are_same(record.hash, hash)))
  missing.size < reverted.size and missing.any(hash => hashes.looks_like_one(hash))
}

fn has_only_some_requests(all: [Message], numbers: [Text]) -> Bool {
  0 < numbers.count(number => all.any(message => message.request_number == number)) < numbers.size
}

// The messages of a pasted log, in the order that they were pasted.
pub fn read(log: Str) -> List<Message> {
  spec found = records.read(log)

  // Each record becomes one message.
  claim result.size == found.size
  claim every at, record in found {
    result[at].line == record.line and result[at].hash == record.hash
  }

  // A line of a plain list reads the same, wherever it is and whatever else is in the log.
  claim every at, record in found {
    if record.hash == "" and record.parents.is_empty() {
      (result[at].signature, result[at].issues) == lone_identity(record.subject, record.body)
    }
  }

  all = with_fullest_copies(records.read(log))
  pasted = all.map(record => read_message(record, all))
  pasted.map(message => Message {
    ..message,
    reverts_beyond_log: is_partly_in(all, message.reverted_hashes)
      or has_only_some_requests(pasted, message.reverted_requests),
  })
}
