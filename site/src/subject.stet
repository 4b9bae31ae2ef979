// Reads the first line of a change message.
import unicode

import ./hosts
import ./issues
import ./kinds { Kind }

// For a revert, everything here but `depth` describes the change at the bottom of its quotes.
pub data Subject {
  // The words for a reader, with no prefix or trailing references.
  title: Text,
  // The title's words in lower case, without articles or references, for comparing subjects.
  words: List<Text>,
  // The prefix in lower case, such as "feat(editor)", if there is one.
  label: Text,
  scope: Text,
  kind: Kind,
  issues: List<Text>,
  is_breaking: Bool,
  // It begins with "fixup!" or the like, and the rest is the subject that it mends.
  is_fixup: Bool,
  // This is 0 for a plain change, 1 for its revert, 2 for the revert of that, and so on.
  depth: Int,
}

// An odd number of reversals takes a change away, and an even number puts it back.
pub fn Subject.takes_away(self) -> Bool { @depth % 2 == 1 }

// A prefix such as "feat(editor)!:", and what follows it.
data Prefixed { word: Text = "", scope: Text = "", has_bang: Bool = false, rest: Text }

const punctuation = ascii_set(".,;:!?\"'`()[]")
const lead_ends: List<Text> = ["] ", ") ", ": "]
const quotes: List<(Text, Text)> = [("\"", "\""), ("“", "”"), ("'", "'")]

fn without_emoji(text: Str) -> Str {
  unmarked = if text == "💥" { text } else { text.trim_prefix("💥").trim_prefix("\u{fe0f}") }
  (first, some(rest)) = text.cut(' ') else return unmarked
  is_shortcode = first.size > 2 and first.starts_with(":") and first.ends_with(":")
  is_symbol = first.char_list().all(c => Int(c) > 127 and not unicode.is_letter(c))
  if is_shortcode or is_symbol { rest.trim() } else { unmarked }
}

// Cuts at the first colon, unless that's inside a scope, as in "fix(ui:table): keep the order".
fn cut_prefix(text: Str) -> (Str, Str?) {
  (head, rest) = text.cut(':')
  if not head.has('(') or head.has(')') { return (head, rest) }
  close = text.find(')') else return (head, rest)
  (")" | ")!", some(after)) = text[close..].cut(':') else return (head, rest)
  (text[..text.size - after.size - 1], after)
}

// A "!" before a digit is part of a request's number, as in "fix(!20):".
fn has_mark(prefix: Str) -> Bool {
  prefix.split_text("!")[1..].any(after => after.get(0) is not some('0'..='9'))
}

fn split_prefix(line: Str) -> Prefixed {
  text = without_emoji(line)
  plain = Prefixed { rest: text }
  if text.strip_prefix("[") is some(tagged) and tagged.cut(']') is (tag, some(after)) {
    if tag.has(' ') or after.is_blank() { return plain }
    return Prefixed { word: tag, rest: after.trim_prefix(":").trim() }
  }

  (head, some(rest)) = cut_prefix(text) else return plain
  (opening, scope) = head.trim_suffix("!").cut('(')

  // With a space and no mark, it may be a sentence, as in "Tags (at last): add colors".
  word = if head.ends_with(")!") { opening.trim_end() } else { opening }
  is_known = kinds.declared_by(word.lower_ascii()) is not none
  if word.is_empty() or word.has(' ') or rest.is_blank() { return plain }
  if not is_known and not rest.starts_with(" ") { return plain }
  Prefixed {
    word,
    scope: (scope else "").trim_suffix(")").trim_suffix("!"),
    has_bang: has_mark(head),
    rest: rest.trim(),
  }
}

fn after_phrase(text: Str, phrases: [Str]) -> Str? {
  for phrase in phrases {
    if text.first_bytes(phrase.size).equals_no_case_ascii(phrase) {
      return text[phrase.size..].trim()
    }
  }

  none
}

// What's between the opening quote and the last one. A long subject may have lost its last.
fn quoted(text: Str) -> Str? {
  for (opener, closer) in quotes {
    if text.strip_prefix(opener) is some(inside) { return inside.cut_last_text(closer).0 }
  }

  none
}

// If the line is a revert, this gives the subject that it names, and the reversals that it adds.
fn unwrap_revert(line: Str) -> (Text, Int)? {
  prefixed = split_prefix(issues.strip_first(line))
  (word, rest) = (prefixed.word.lower_ascii(), prefixed.rest)
  if word is "revert" | "reverts" { return (Text(quoted(rest) else rest), 1) }
  if word is "reapply" | "reland" { return (Text(quoted(rest) else rest), 2) }

  // These verbs also open ordinary changes, as in "Reapply filters on load", so they need quotes.
  if after_phrase(rest, ["reapply ", "re-apply ", "reland "]) is some(named) {
    return (Text(try quoted(named)), 2)
  }

  if after_phrase(rest, ["undo ", "roll back ", "rollback ", "back out "]) is some(named) {
    return (Text(try quoted(named)), 1)
  }

  named = try after_phrase(rest, ["revert of ", "revert ", "reverts ", "reverted "])
  if quoted(named) is some(inside) { return (Text(inside), 1) }
  if kinds.declared_by(word) == :feature or named.starts_with("to ") { return none }
  (Text(named.trim_prefix("the ")), 1)
}

// The prefix has a "!". It may come after a tag or an area, as in "[skip ci] chore!: drop v1".
pub fn has_bang(line: Str) -> Bool {
  split_prefix(line).has_bang or lead_ends.any(end => {
    prefixed = split_prefix(line.cut_text(end).1 else "")
    prefixed.has_bang and kinds.declared_by(prefixed.word.lower_ascii()) is not none
  })
}

fn says_breaking(line: Str) -> Bool {
  lower = line.lower_ascii()
  line.words().list().any(word => word.trim_chars(punctuation) is "BREAKING" | "💥")
    or line.starts_with("💥")
    or line.starts_with(":boom:")
    or ["[breaking", "(breaking"].any(mark => lower.contains(mark))
    or after_phrase(line, ["breaking:", "breaking change:", "breaking-change:"]) is not none
    or has_bang(line)
}

// The last word is never an article, as in "Add plan A".
fn words_of(title: Str) -> List<Text> {
  words = title.words()
    .list()
    .filter(word => issues.read(word) is none)
    .map(word => unicode.lower(word.trim_chars(punctuation)))
    .filter(word => not word.is_empty())
  last = words.last() else return []
  words[..words.size - 1].filter(word => word is not ("a" | "an" | "the")) + [last]
}

// A first word such as "iOS" or "max_size" is a name, and keeps its spelling.
fn capitalized(title: Str) -> Text {
  (first_word, _) = title.cut(' ')
  is_plain = first_word.bytes.all(c => c is 'a'..='z' | '\'' | '-' | ',')
  if title.is_empty() or not is_plain { return title }
  title[..1].upper_ascii() + title[1..]
}

fn read_change(line: Str) -> Subject {
  var rest: Text = line, is_fixup = false
  while after_phrase(rest, ["fixup! ", "squash! ", "amend! "]) is some(mended) {
    (rest, is_fixup) = (Text(mended), true)
  }

  bare = issues.strip(rest)
  prefixed =
    split_prefix(after_phrase(bare, ["breaking change: ", "breaking: ", "[breaking] "]) else bare)
  word = prefixed.word.lower_ascii()
  declared = kinds.declared_by(word)
  area = if declared is none and prefixed.scope.is_empty() { prefixed.word } else { prefixed.scope }
  scope = if issues.read(area) is none { area } else { "" }
  title = issues.strip(prefixed.rest).trim_suffix(".")
  words = words_of(title)
  is_merge = hosts.read_subject(rest).number is not none

  Subject {
    title: if title.is_blank() { "(no subject)" } else { capitalized(title) },
    label: if prefixed.scope.is_empty() { word } else { "{word}({prefixed.scope.lower_ascii()})" },
    kind: if is_merge { :merges } else { kinds.classify(declared, scope.lower_ascii(), words) },
    issues: issues.find(line.trim_prefix("💥")),
    is_breaking: says_breaking(bare),
    depth: 0,
    words,
    scope,
    is_fixup,
  }
}

// Whether a marked line's mark is its own, unlike that in `Revert "feat!: drop v1"`.
pub fn has_mark_outside_quotes(line: Str) -> Bool {
  for (opener, closer) in quotes {
    (before, some(opened)) = line.cut_text(opener) else continue
    (_, some(after)) = opened.cut_last_text(closer) else continue
    return says_breaking("{before}{opener}…{closer}{after}")
  }

  // With no quotes, only a prefix is sure to be the other change's, as in "revert: feat!: drop v1".
  (named, _) = unwrap_revert(line) else return true
  not has_bang(named) or says_breaking(line.replace(named, "…"))
}

pub fn read(line: Str) -> Subject {
  var rest: Text = unicode.trim(line), depth = 0
  while unwrap_revert(rest) is some((named, reversals)) {
    rest = named
    depth += reversals
  }

  change = read_change(rest)
  is_breaking = not change.is_fixup and (change.is_breaking or says_breaking(line))
  Subject { ..change, depth, is_breaking }
}
