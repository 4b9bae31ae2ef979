// The one piece of markup that an entry can have, which is `code` in backticks.

pub data Span { text: Text, is_code: Bool }

// A backtick with no partner is plain text.
pub fn spans(text: Str) -> List<Span> {
  var found = List<Span>(), rest = text
  while rest.cut('`') is (before, some(opened)) and opened.cut('`') is (code, some(after)) {
    if code.is_empty() { break }
    found.push(Span { text: before, is_code: false })
    found.push(Span { text: code, is_code: true })
    rest = after
  }

  found + [Span { text: rest, is_code: false }]
}

fn escaped(text: Str) -> Text {
  var output = ""
  for c in text.chars {
    if c is '\\' | '`' | '*' | '_' | '[' | ']' | '<' | '>' | '~' { output.push('\\') }
    output.push_char(c)
  }

  output
}

// Anything else that Markdown would act on is escaped. Otherwise a subject such as "Strip <!--"
// could hide the lines after it.
pub fn markdown(text: Str) -> Text {
  spans(text).map(span => if span.is_code { "`{span.text}`" } else { escaped(span.text) }).join("")
}

expect markdown("Read `a_b<T>` but not <!-- or *.md") == "Read `a_b<T>` but not \\<!-- or \\*.md"
expect markdown("```") == "\\`\\`\\`"
expect markdown("A lone `") == "A lone \\`"
