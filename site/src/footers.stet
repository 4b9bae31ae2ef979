// Reads the footers of a message's body, and the Markdown sections that stand for breaking ones.
import ./hosts
import ./issues
import ./markdown
import ./subject

const markup = ascii_set("#*- ")
const breaking_names: List<Text> = ["breaking change", "breaking-change", "breaking changes"]

// A template is often filled in to say that there's nothing to report.
const denials: List<Text> = ["none", "no", "n/a"]

fn footer_value(line: Str, names: [Text], separator: Str = ":") -> Str? {
  (name, some(value)) = line.cut_text(separator) else return none
  is_wanted = names.any(wanted => name.trim_chars(markup).equals_no_case_ascii(wanted))
  if is_wanted { value.trim_prefix("**").trim() } else { none }
}

// A squashed commit lists its parts' subjects, so "* feat!: …" counts as a footer too.
fn breaking_footer(line: Str) -> Str? {
  if line.trim_chars(markup) is "BREAKING CHANGE" | "BREAKING CHANGES" { return "" }
  if line.first_bytes(2) is "* " | "- " and line.cut_text("!: ") is (_, some(rest)) {
    part = line[2..]
    if subject.has_bang(part) and subject.has_mark_outside_quotes(part) { return rest }
  }

  footer_value(line, breaking_names)
    else footer_value(line, ["breaking"])
    else footer_value(line, breaking_names, separator: " - ")
}

fn is_other_footer(line: Str) -> Bool {
  line.cut(':').0.lower_ascii().ends_with("-by")
    or not issues.find_in_body_line(line).is_empty()
    or hosts.number_in_footer(line) is not none
}

// The text of a BREAKING CHANGE footer, which runs to the end of its paragraph.
fn footer_note(line: Str, below: [Text]) -> Text? {
  var note: Text = try breaking_footer(line)
  for next in below {
    if breaking_footer(next) is not none or is_other_footer(next) { break }
    if next.is_empty() and not note.is_empty() { break }
    note = "{note} {next}".trim()
  }

  if denials.has(note.lower_ascii().trim_suffix(".")) { none } else { note }
}

fn breaking_heading(lines: [Text], at: Int) -> markdown.Heading? {
  heading = try markdown.heading_at(lines, at)
  if heading.name.lower_ascii() is "breaking change" | "breaking changes" { heading } else { none }
}

// A section ends at the next heading, or at a breaking footer, which speaks for itself. Where
// headings aren't underlined, a line above a rule is taken for the section's own.
fn end_of_section(lines: [Text], heading: markdown.Heading) -> Int {
  for at in heading.end..lines.size {
    is_heading = markdown.heading_at(lines, at) is some(next)
      and (heading.is_underlined or not next.is_underlined)
    if is_heading or breaking_footer(lines[at]) is not none { return at }
  }

  lines.size
}

// Git and the hosts add such lines to a body, where they fall in its last section.
fn is_trailer(line: Str) -> Bool {
  line.cut(' ').0.lower_ascii().ends_with("-by:")
    or issues.is_only_link(line)
    or hosts.number_in_footer(line) is not none
    or markdown.is_rule(line)
}

fn reports_nothing(line: Str) -> Bool {
  words = line.trim_chars(ascii_set("*_-. ")).lower_ascii()
  words is "" | "no breaking changes" or denials.has(words)
}

// The first paragraph of a "Breaking changes" section, unless the section has nothing to report.
fn section_note(section: [Text]) -> Text? {
  lines = section
    .filter(line => not is_trailer(line))
    .filter_map(line => Text(try markdown.without_box(line)))
  if lines.all(line => reports_nothing(line)) { return none }
  lines.join("\n").trim().cut_text("\n\n").0.replace("\n", " ")
}

// The advice of each BREAKING CHANGE footer, and of each section under such a heading.
pub fn breaking_notes(body: [Text]) -> List<Text> {
  shown = markdown.without_comments(body)
  var notes = List<Text?>(), section_end = 0
  for at, line in body {
    if at < section_end { continue }
    if breaking_heading(shown, at) is some(heading) {
      section_end = end_of_section(shown, heading)

      // A line that was all comment doesn't end a paragraph.
      var section = List<Text>()
      for own in heading.end..section_end {
        if shown[own] != "" or body[own] == "" { section.push(shown[own]) }
      }

      notes.push(section_note(section))
    } else if breaking_heading(body, at) is none {
      notes.push(footer_note(line, body[at + 1..]))
    }
  }

  notes.filter_map(note => note)
}

// Each is a name, and then any address.
pub fn co_authors(body: [Text]) -> List<Text> {
  body.filter_map(line => Text(try footer_value(line, ["co-authored-by"])))
}
