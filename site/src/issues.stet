// Finds the issue numbers in a change message, and takes them out of its title.

const separators = ascii_set(" \t,;()[]")
const opening_marks = ascii_set(".:?\"'")
const closing_marks = ascii_set(".:!?\"'")

// These look like a tracker's keys, as in UTF-8, and would tie unrelated changes together.
const standards: List<Text> = [
  "AES", "BSD", "COVID", "CRC", "CVE", "CWE", "ECMA", "ES", "GPL", "GPT", "HTTP", "IEEE", "ISO",
  "PEP", "RFC", "RSA", "SHA", "TLS", "UCS", "UTC", "UTF", "WCAG",
]

const linking_words: List<Text> = [
  "close", "closed", "closes", "fix", "fixed", "fixes", "follow-up", "followup", "implements",
  "issue", "issues", "part", "pr", "re", "ref", "references", "refs", "resolve", "resolved",
  "resolves",
]

// A leading zero makes it a color, as in #000.
fn is_number(text: Str) -> Bool {
  not text.is_empty() and text[0] != '0' and text.bytes.all(c => c.is_digit())
}

fn is_project_key(text: Str) -> Bool {
  text.size >= 2 and text.bytes.all(c => c is 'A'..='Z') and not standards.has(text)
}

fn issue_in_address(address: Str) -> Text? {
  (path, some(number)) = address.cut_last('/') else return none
  is_issue = path.ends_with("/pull") or path.ends_with("/issues")
  if is_issue and is_number(number) { "#{number}" } else { none }
}

// Reads one word, such as "#12", "GH-12", "acme/site#12", "SHOP-12" or an issue's address. GitLab
// numbers its requests apart from its issues, so "!12" isn't "#12".
pub fn read(raw_word: Str) -> Text? {
  word =
    raw_word.trim_chars(separators).trim_start_chars(opening_marks).trim_end_chars(closing_marks)
  if word.starts_with("http") { return issue_in_address(word) }

  sign: Ascii = if word.has('#') { '#' } else { '!' }
  if word.cut(sign) is (project, some(number)) and is_number(number) {
    if project.has('/') { return word }
    if project.is_empty() or is_linking_word(project) { return word[project.size..] }
  }

  (key, some(serial)) = word.cut('-') else return none
  if not is_number(serial) { return none }
  if key.equals_no_case_ascii("gh") { return "#{serial}" }
  if is_project_key(key) { word } else { none }
}

// Each issue that the text mentions, once, in the order of first mention.
pub fn find(text: Str) -> List<Text> {
  var found = List<Text>()
  for word in text.split_in(separators) {
    if read(word) is some(issue) and not found.has(issue) { found.push(issue) }
  }

  found
}

pub fn is_linking_word(word: Str) -> Bool {
  linking_words.has(word.trim_chars(closing_marks).lower_ascii())
}

// A body's prose often mentions an issue in passing, so only lines like "Closes #12" count.
pub fn find_in_body_line(line: Str) -> List<Text> {
  (first_word, _) = line.trim().cut(' ')
  if is_linking_word(first_word) or read(first_word) is not none { find(line) } else { [] }
}

fn is_only_references(text: Str) -> Bool {
  not find(text).is_empty()
    and text.split_in(separators).all(
      word => word is "" | "and" | "of" | "to" or is_linking_word(word) or read(word) is not none
    )
}

// A line such as "Closes #12", which says nothing else.
pub fn is_only_link(line: Str) -> Bool {
  is_linking_word(line.cut(' ').0) and is_only_references(line)
}

fn without_last_reference(title: Str) -> Str? {
  opener: Ascii = if title.ends_with(")") { '(' } else if title.ends_with("]") { '[' } else { ',' }
  (before, some(tail)) = title.cut_last(opener) else return none
  if is_only_references(tail) and not before.is_blank() { before.trim() } else { none }
}

// Drops a reference that opens the title, as in "[SHOP-7] Add tags".
pub fn strip_first(title: Str) -> Str {
  (first_word, some(rest)) = title.cut(' ') else return title
  if read(first_word) is none { title } else { rest.trim_start().trim_prefix("- ") }
}

// Drops the references at either end of a title, and leaves those that are part of its sentence.
pub fn strip(title: Str) -> Str {
  var rest = title.trim()
  while without_last_reference(rest) is some(shorter) { rest = shorter }
  strip_first(rest)
}
