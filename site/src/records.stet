// Cuts pasted text into one record for each message. It reads the output of `git log`, with or
// without --oneline, --graph, --stat or --patch, of `git shortlog`, and plain or bulleted lists.
import unicode

import ./hashes

pub data Record {
  // Where it starts in the pasted text, counting from 1.
  line: Int,
  hash: Text = "",
  parents: List<Text> = [],
  author: Text = "",
  date: Text = "",
  subject: Text = "",
  body: List<Text> = [],
  // In a list, a breaking footer that isn't indented may be a commit of its own.
  doubtful_footers: List<Text> = [],
  is_in_shortlog: Bool = false,
}

// The part of the text that the reader is in. A `flat_message` has lost git's indentation.
type Place = list | headers | message | flat_message | patch

type Reader {
  records: List<Record> = [],
  place: Place = :list,
  // The number of columns that --graph has drawn beside the current commit.
  graph_width: Size = 0,
  // The name above this part of a shortlog.
  author: Text = "",
  follows_blank: Bool = false,
  has_branch_names: Bool = false,
  // The first subject that each hash of digits alone has had in a list.
  numbered: Map<Text, Text> = Map(),
}

const graph_marks = ascii_set("*|/\\_ \t")
const edge_marks = ascii_set("| ")
const rule_marks = ascii_set("-=")
const bullets: List<Text> = ["- ", "+ ", "• ", "– "]

const stat_bars = ascii_set("+-")
const footers: List<Text> = ["this reverts commit", "co-authored-by:", "signed-off-by:"]

// The line "commit HASH", which may go on to the commit's parents and the names of its branches.
fn commit_header(line: Str, number: Int) -> Record? {
  if line.starts_with("    ") { return none }
  (ids, _) = (try line.trim_start_chars(graph_marks).strip_prefix("commit ")).cut('(')
  words = ids.words().list()
  if not words.all(word => hashes.is_hex(word)) { return none }
  Record { line: number, hash: try words.first(), parents: words[1..].map(word => Text(word)) }
}

// A line of --stat, such as " src/tags.ts | 4 ++--" or " 1 file changed, 2 insertions(+)".
fn is_stat(line: Str) -> Bool {
  match line.trim_start_chars(edge_marks).words().list() {
    [_, "|", "0" | "Bin"] | [_, "|", "Bin", _, "->", _, "bytes"] => true
    [_, "|", size, bars] => size.to_int() is not none and bars.trim_chars(stat_bars).is_empty()
    [_, "file" | "files", "changed,", count, what, ..] =>
      count.to_int() is not none and (what.contains("(+)") or what.contains("(-)"))
    else => false
  }
}

// What --stat, --name-status and --name-only print below a message.
fn lists_files(line: Str) -> Bool {
  is_path = not line.has(' ') and (line.has('/') or line.has('.'))
  line.starts_with(" ")
    or (line.has('\t') and line.cut('\t').0.size <= 4)
    or is_path
    or line is "---" | "Notes:"
}

fn without_bullet(line: Str) -> Str {
  text = line.trim_start_chars(graph_marks)
  if text.cut_text(". ") is (number, some(rest)) and number.to_int() is not none { return rest }
  for bullet in bullets {
    if text.strip_prefix(bullet) is some(rest) { return rest.trim() }
  }

  text
}

// --oneline can put the names of a commit's branches and tags after its hash. A lone word might be
// part of the subject, unless the log has shown that it has such names.
fn without_branch_names(text: Str, has_branch_names: Bool) -> Str {
  (names, some(rest)) = (text.strip_prefix("(") else return text).cut_text(") ") else return text
  if names.has('#') or names.lower_ascii().starts_with("breaking") { return text }
  is_plain = names.contains("tag: ") or names.has('/') or names is "main" | "master"
  if is_plain or has_branch_names { rest } else { text }
}

// The hashes that open a line, which are a commit's and then its parents', and the rest of it.
fn split_hashes(text: Str) -> (List<Text>, Str) {
  var found = List<Text>(), rest = text
  while rest.words_n(2) is [word, after] and hashes.looks_like_one(word.trim_suffix(":")) {
    found.push(word.trim_suffix(":"))
    rest = after.trim_prefix("- ")
  }

  (found, rest)
}

// GitHub's lists end a line with "by @name in ADDRESS", and others with "(@name)".
fn split_credit(text: Str) -> (Text, Text?) {
  if text.cut_last_text(" by @") is (subject, some(credit)) {
    match credit.words().list() {
      [name] => return (Text(subject), "@{name}")
      [name, "in", address] => return ("{subject} ({address})", "@{name}")
      else => {}
    }
  }

  if text.strip_suffix(")") is some(open) and open.cut_last_text(" (@") is (subject, some(name)) {
    if not name.has(' ') and not name.has('/') { return (Text(subject), "@{name}") }
  }

  (Text(text), none)
}

// The name in a line such as "Ada Okafor (12):".
fn shortlog_author(line: Str) -> Str? {
  (name, count) = (try line.strip_suffix("):")).cut_last_text(" (")
  if (try count).to_int() is none { none } else { name }
}

// A ticket's number or a date looks like a hash, until it opens a line with another subject.
fn Reader.is_hash_of(edit self, id: Str, subject: Str) -> Bool {
  not id.bytes.all(c => c.is_digit()) or @numbered.get_or_insert(id, subject) == subject
}

fn Reader.add_list_item(edit self, text: Str, number: Int) {
  (ids, rest) = split_hashes(text)
  if rest.starts_with("(HEAD") { @has_branch_names = true }
  (subject, credit) =
    split_credit(if ids.is_empty() { rest } else { without_branch_names(rest, @has_branch_names) })
  hash = if ids.first() is some(id) and @is_hash_of(id, subject) { id } else { "" }
  @records.push(Record {
    line: number,
    hash,
    parents: ids[min(1, ids.size)..],
    author: credit else @author,
    is_in_shortlog: not @author.is_empty(),
    subject,
  })
}

fn opens_with_breaking_footer(line: Str) -> Bool {
  rest =
    line.strip_prefix("BREAKING CHANGE") else line.strip_prefix("BREAKING-CHANGE") else return false
  rest.starts_with(":") or rest.starts_with(" - ")
}

// In a list, only a footer belongs to the line above it. Any other line is a message, since
// guessing that it's part of a body could lose a change.
fn Reader.is_footer(self, line: Str) -> Bool {
  above = @records.last() else return false
  text = line.trim()

  // A shortlog has only subjects.
  if not @author.is_empty() and line.starts_with(" ") { return false }
  if text.starts_with("changes made to ") {
    return above.body.last()?.ends_with("reversing") == true
  }

  if opens_with_breaking_footer(text) {
    return @follows_blank or line.starts_with(" ") or above.subject.contains(": ")
  }

  footers.any(footer => text.lower_ascii().starts_with(footer))
}

fn Reader.read_list_line(edit self, line: Str, number: Int) {
  @place = :list
  if shortlog_author(line) is some(name) {
    @author = name
  } else if @is_footer(line) {
    @add_to_message(line)
    if opens_with_breaking_footer(line) { @records[@records.size - 1].doubtful_footers.push(line) }
  } else if not is_stat(line) and not without_bullet(line).trim_chars(rule_marks).is_blank() {
    @add_list_item(without_bullet(line), number)
  }
}

fn Reader.read_header(edit self, line: Str) {
  edit record = @records[@records.size - 1]
  match line.cut(':') {
    ("Author", some(name)) => record.author = name.trim()
    ("Date" | "CommitDate", some(date)) => record.date = date.trim()
    ("Merge", some(ids)) => record.parents = ids.words().list().map(id => Text(id))
    else => {}
  }
}

fn Reader.add_to_message(edit self, line: Str) {
  edit record = @records[@records.size - 1]
  if record.subject.is_empty() {
    record.subject = line.trim()
  } else {
    record.body.push(line.trim())
  }
}

fn is_header(line: Str) -> Bool {
  line.cut(':').0 is "Author" | "AuthorDate" | "Commit" | "CommitDate" | "Date" | "Merge" | "gpg"
}

fn Reader.read_line(edit self, line: Str, number: Int) {
  is_indented = line.starts_with("  ") or line.starts_with("\t")
  if line.starts_with("diff --git ") { @place = :patch }
  match @place {
    :patch => if hashes.looks_like_one(line.trim_start_chars(graph_marks).cut(' ').0) {
      @graph_width = 0
      @read_list_line(line, number)
    }
    :list => @read_list_line(line, number)
    :headers if is_header(line) => @read_header(line)
    :headers => {
      @place = if is_indented { :message } else { :flat_message }
      @add_to_message(line)
    }
    :flat_message => @add_to_message(line)
    :message if is_indented => @add_to_message(line)
    :message => if not lists_files(line) { @read_list_line(line, number) }
  }
}

// --graph draws a merge of several branches as "*-." or "*---.". This blanks all but the star.
fn with_plain_node(line: Str) -> Text {
  (before, rest) = (line[..line.bytes.skip(0, graph_marks)], line.trim_start_chars(graph_marks))
  (dashes, some(after)) = rest.cut('.') else return line
  is_node = before.ends_with("*") and not dashes.is_empty() and dashes.bytes.all(c => c == '-')
  if is_node { "{before}{" ".repeat(dashes.size + 1)}{after}" } else { line }
}

// With --oneline, a commit's own line doesn't show how far the graph will set its diff in.
fn Reader.starts_drawn_diff(self, line: Str) -> Bool {
  @place == :list
    and line.trim_start_chars(edge_marks).starts_with("diff --git ")
    and @records.last()?.hash.is_empty() == false
}

// A diff sets its unchanged lines in by a space, and they may read like anything, even a graph.
// The next commit's star is never that far in.
fn Reader.is_unchanged_line(self, margin: Str) -> Bool {
  @place == :patch and (margin.find('*') else margin.size) > @graph_width
}

pub fn read(text: Str) -> List<Record> {
  var reader = Reader {}
  for index, pasted in text.trim_prefix("\u{feff}").replace("\u{a0}", " ").lines() {
    raw_line = with_plain_node(pasted)
    margin = raw_line.bytes.skip(0, graph_marks)
    if reader.is_unchanged_line(raw_line[..margin]) { continue }
    if reader.starts_drawn_diff(raw_line) { reader.graph_width = margin }
    if commit_header(raw_line, index + 1) is some(record) {
      reader.records.push(record)
      (reader.place, reader.graph_width) = (:headers, margin)
      continue
    }

    line = raw_line[min(margin, reader.graph_width)..].trim_end()
    is_blank = unicode.trim(line).is_empty()
    if not is_blank {
      reader.read_line(line, index + 1)
    } else if reader.place is :message | :flat_message {
      reader.add_to_message("")
    }

    reader.follows_blank = is_blank
  }

  reader.records
}
