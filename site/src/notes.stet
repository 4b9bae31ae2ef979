// Writes out the release notes.
import ./entries { Entry, Line }
import ./issues
import ./kinds { Heading }
import ./prose
import ./release { Release }

pub table Format | label: Str   | file_name: Str {
  markdown       | "Markdown"   | "release-notes.md"
  plain          | "Plain text" | "release-notes.txt"
}

fn Format.words(self, text: Str) -> Text {
  if self == :markdown { prose.markdown(text) } else { text }
}

fn Format.tag(self, name: Str) -> Text {
  if self == :markdown { "**{prose.markdown(name)}:** " } else { "{name}: " }
}

fn Format.heading(self, title: Str, level: Int) -> Text {
  if self == :markdown { return "{"#".repeat(level)} {prose.markdown(title)}" }
  "{title}\n{(if level == 1 { "=" } else { "-" }).repeat(title.char_count())}"
}

// A line's tag, which is bold and may be empty, and then its words. If it's under another line, the
// heading alone can't say that it's the one that's breaking.
pub fn tag_and_words(entry: Entry, line: Line) -> (Text, Text) {
  if line.is_breaking and line.at != entry.lead { return ("Breaking", line.text) }
  words = line.text.strip_prefix("{line.scope}: ") else return ("", line.text)
  (line.scope, Text(words))
}

// What goes after an entry's first line, which is the issues that it doesn't already mention.
pub fn references(entry: Entry, line: Line) -> List<Text> {
  if line.at != entry.lead { return [] }
  mentioned = issues.find(line.text)
  entry.issues.filter(issue => not mentioned.has(issue))
}

fn entry_text(entry: Entry, format: Format) -> Text {
  var rows = List<Text>()
  for line in entry.lines {
    indent = if line.at == entry.lead { "" } else { "  " }
    (tag, words) = tag_and_words(entry, line)
    cited = references(entry, line).join(", ")

    var row = "{indent}- "
    if not tag.is_empty() { row.add(format.tag(tag)) }
    row.add(format.words(words))
    if not cited.is_empty() { row.add(" ({cited})") }
    rows.push(row)
    if line.is_breaking and not line.advice.is_empty() {
      rows.push("{indent}  - {format.tag("To upgrade")}{format.words(line.advice)}")
    }
  }

  rows.join("\n")
}

pub fn write(release: Release, title: Str, thanks: Str, format: Format) -> Text {
  var blocks: List<Text> = [format.heading(title, 1)]
  for heading in Heading.all {
    entries = release.under(heading)
    if entries.is_empty() { continue }
    blocks.push(format.heading(heading.title, 2))
    blocks.push(entries.map(entry => entry_text(entry, format)).join("\n"))
  }

  if release.entries.is_empty() { blocks.push("There are no changes to announce.") }
  if not thanks.is_empty() {
    blocks.extend([format.heading("Thanks", 2), format.words(thanks)])
  }

  blocks.join("\n\n") + "\n"
}
