// Finds the other work that a message's body names: what it reverts, mends or has squashed.
import ./hashes
import ./issues
import ./subject

// A body's own words, on one line and in lower case. What it quotes is another message's, so only
// the quote's mark is left.
fn own_words(body: [Text]) -> Text {
  body.map(line => if line.starts_with(">") { ">" } else { line }).join(" ").lower_ascii()
}

// The hashes listed after "This reverts commit". The one after ", reversing changes made to" is
// the branch that a merge went into, and stays.
pub fn reverted_hashes(body: [Text]) -> List<Text> {
  var found = List<Text>()
  for sentence in own_words(body).split_text("this reverts commit")[1..] {
    for word in sentence.trim_prefix("s").words() {
      hash = word.trim_chars(ascii_set(".,;:"))
      if hashes.is_hex(hash) { found.push(hash) } else if hash is not ("and" | "" | "-") { break }
      if word.ends_with(".") { break }
    }
  }

  found
}

// The number in each "This reverts merge request !20", which may have its project's name before it.
pub fn reverted_requests(body: [Text]) -> List<Text> {
  own_words(body)
    .split_text("this reverts merge request")[1..]
    .filter_map(rest => issues.read("!{try rest.trim().cut(' ').0.cut('!').1}"))
}

// A squash lists each of its commits on a line that begins "* ".
pub fn lists_revert_and_more(body: [Text]) -> Bool {
  are_reverts = body
    .filter_map(line => Text(try line.strip_prefix("* ")))
    .map(line => subject.read(line).depth > 0 or line.lower_ascii().starts_with("this reverts "))
  are_reverts.has(true) and are_reverts.has(false)
}

pub fn mended_hashes(body: [Text]) -> List<Text> {
  body.filter(line => issues.is_linking_word(line.cut(' ').0)).flat_map(line => hashes.find(line))
}
