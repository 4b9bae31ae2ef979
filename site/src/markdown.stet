// Reads the Markdown that a request's template leaves in a message's body.

// `end` is the position of the line after the heading.
pub data Heading { name: Text, is_underlined: Bool, end: Int }

const heading_marks = ascii_set("#*_: ")
const rule_marks = ascii_set("-=")
const bullet_marks = ascii_set("-*+ ")

// Each line stays at its position. A "<!--" is plain text if it's in `code`, if it's never closed,
// or if it's in a sentence and isn't closed in that paragraph.
pub fn without_comments(lines: [Text]) -> List<Text> {
  text = lines.join("\n")
  var shown = "", rest: Str = text, backticks = 0, is_mid_line = false
  while rest.cut_text("<!--") is (before, some(opened)) {
    (comment, some(after)) = opened.cut_text("-->") else break
    shown.add(before)
    if before.has('\n') { (backticks, is_mid_line) = (0, false) }
    lead = before.cut_last('\n').1 else before
    backticks += lead.count("`")
    is_mid_line = is_mid_line or not lead.is_blank()
    if backticks % 2 == 1 or (is_mid_line and comment.contains("\n\n")) {
      shown.add("<!--")
      rest = opened
    } else {
      shown.add("\n".repeat(comment.count("\n")))
      rest = after
    }
  }

  (shown + rest).split_text("\n").map(line => Text(line.trim()))
}

pub fn is_rule(line: Str) -> Bool { line.size >= 3 and line.trim_chars(rule_marks).is_empty() }

pub fn heading_at(lines: [Text], at: Int) -> Heading? {
  (line, name) = (lines[at], lines[at].trim_chars(heading_marks))
  if line.first_bytes(2) is "# " | "##" {
    return Heading { name, is_underlined: false, end: at + 1 }
  }

  if line.is_empty() or not is_rule(try lines.get(at + 1)) { return none }
  Heading { name, is_underlined: true, end: at + 2 }
}

// A line's words without any ticked box. It's none if its box isn't ticked.
pub fn without_box(line: Str) -> Str? {
  item = line.trim_start_chars(bullet_marks)
  if item.starts_with("[ ]") { return none }
  (item.strip_prefix("[x]") else item.strip_prefix("[X]") else line).trim()
}
