// Writes out the release notes.
import ./entries { Entry, Line }
import ./issues
import ./kinds { Heading }
import ./prose
import ./release { Release }
import ./thanks { Credit }

pub table Format | label: Str   | file_name: Str {
  markdown       | "Markdown"   | "release-notes.md"
  plain          | "Plain text" | "release-notes.txt"
}

fn Format.words(self, text: Str) -> Text {
  if self == :markdown { prose.markdown(text) } else { text }
}

fn Format.tag(self, name: Str) -> Text {
  if self == :markdown { "**{prose.markdown(name)}:** " } else { "{name}: " }
}

fn Format.heading(self, title: Str, level: Int) -> Text {
  if self == :markdown { return "{"#".repeat(level)} {prose.markdown(title)}" }
  "{title}\n{(if level == 1 { "=" } else { "-" }).repeat(title.char_count())}"
}

// A line's tag, which is bold and may be empty, and then its words. If it's under another line, the
// heading alone can't say that it's the one that's breaking.
pub fn tag_and_words(entry: Entry, line: Line) -> (Text, Text) {
  claim result.1 == line.text
    or (result.0 == line.scope and line.text == "{line.scope}: {result.1}")

  if line.is_breaking and line.at != entry.lead { return ("Breaking", line.text) }
  words = line.text.strip_prefix("{line.scope}: ") else return ("", line.text)
  (line.scope, Text(words))
}

// What goes after an entry's first line, which is the issues that it doesn't already mention.
pub fn references(entry: Entry, line: Line) -> List<Text> {
  if line.at != entry.lead { return [] }
  mentioned = issues.find(line.text)
  entry.issues.filter(issue => not mentioned.has(issue))
}

fn row_text(entry: Entry, line: Line, format: Format) -> Text {
  claim result.contains(written_words(entry, line, format))

  indent = if line.at == entry.lead { "" } else { "  " }
  (tag, words) = tag_and_words(entry, line)
  cited = references(entry, line).join(", ")

  before = "{indent}- " + if tag.is_empty() { "" } else { format.tag(tag) }
  middle = format.words(words)
  var after = if cited.is_empty() { "" } else { " ({cited})" }
  if line.is_breaking and not line.advice.is_empty() {
    after.add("\n{indent}  - {format.tag("To upgrade")}{format.words(line.advice)}")
  }

  proof stays_inside(before, middle, after, middle)
  before + middle + after
}

// The rows of all the entries under one heading.
fn section_text(entries: [Entry], format: Format) -> Text {
  claim every entry in entries {
    every line in entry.lines { result.contains(written_words(entry, line, format)) }
  }

  var rows = List<Text>()
  for done, entry in entries {
    for line in entry.lines {
      invariant every past in entries[..done] {
        every own in past.lines { is_in_one(rows, written_words(past, own, format)) }
      }

      rows.push(row_text(entry, line, format))
    }
  }

  rows.join("\n")
}

// The name is escaped by itself, so that a backtick in it can't pair with one in the words.
fn credit_text(credit: Credit, format: Format) -> Text {
  claim result.contains(format.words(credit.name))
  claim if credit.words is some(words) { result.contains(format.words(words)) }

  words = credit.words else return "- {format.words(credit.name)}"
  "- {format.words(credit.name)}, for \"{format.words(words)}\""
}

pub fn write(release: Release, title: Str, credits: [Credit], format: Format) -> Text {
  // The text leaves out no line of any entry.
  claim every entry in release.entries {
    every line in entry.lines { result.contains(written_words(entry, line, format)) }
  }

  // Nor does it leave out anyone's thanks.
  claim every credit in credits { result.contains(credit_text(credit, format)) }

  var blocks: List<Text> = [format.heading(title, 1)]
  for done, heading in Heading.all {
    invariant every entry in release.entries {
      every line in entry.lines {
        if Int(entry.heading) < done { is_in_one(blocks, written_words(entry, line, format)) }
      }
    }

    entries = release.under(heading)
    if entries.is_empty() { continue }
    blocks.push(format.heading(heading.title, 2))
    blocks.push(section_text(entries, format))
  }

  if release.entries.is_empty() { blocks.push("There are no changes to announce.") }
  if not credits.is_empty() {
    blocks.push(format.heading("Thanks", 2))
    blocks.push(credits.map(credit => credit_text(credit, format)).join("\n"))
  }

  blocks.join("\n\n") + "\n"
}

// A line's words after its tag, with any markup escaped.
pub spec fn written_words(entry: Entry, line: Line, format: Format) -> Text {
  format.words(tag_and_words(entry, line).1)
}

spec fn is_in_one(parts: [Text], words: [u8]) -> Bool {
  parts.any(part => part.bytes.contains(words))
}

proof fn stays_inside(before: [u8], text: [u8], after: [u8], words: [u8]) {
  require text.contains(words)
  claim (before + text + after).contains(words)
}
