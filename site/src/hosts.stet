// Tells the merge of a pull request by what GitHub, GitLab or Bitbucket writes in it.
import ./issues

const shared_names: List<Text> = ["develop", "development", "dev", "staging", "next", "release"]

// `title` ends with the number, as a squash's subject does. `title_at` is its place in the body.
pub data Request { number: Text, title: Text, title_at: Int }

// GitHub and Bitbucket give the request's number in the subject of its merge.
pub fn number_in_subject(line: Str) -> Text? {
  if line.strip_prefix("Merge pull request ") is some(rest) { return rest.cut(' ').0 }
  ["Merged", "in", _, "(pull", "request", number, ..] = line.words().list() else return none
  issues.read(number)
}

// GitLab gives it in a line of the body, such as "See merge request acme/app!20".
pub fn number_in_footer(line: Str) -> Text? {
  (_, number) = (try line.strip_prefix("See merge request ")).cut('!')
  issues.read("!{try number}")
}

fn number_of(subject: Str, below_title: [Text]) -> Text? {
  if not subject.starts_with("Merge branch '") { return number_in_subject(subject) }

  // The request's description may send readers to another, and GitLab's own line comes after that.
  try below_title.filter_map(line => number_in_footer(line)).last()
}

// A request's title is the first line of its merge's body. With no title, this is none.
pub fn request_of(subject: Str, body: [Text]) -> Request? {
  title_at = try body.find_where(line => not line.is_empty())
  number = try number_of(subject, body[title_at + 1..])
  Request { title: "{body[title_at]} ({number})", number, title_at }
}

// The branch that a merge's subject names as its source. GitHub puts the owner's name before it.
fn source_branch(subject: Str) -> Text? {
  match subject.words().list() {
    ["Merge", "pull", "request", _, "from", source, ..] => Text(try source.cut('/').1)
    ["Merge", "branch", quoted, ..] => Text(try (try quoted.strip_prefix("'")).strip_suffix("'"))
    ["Merged", "in", source, "(pull", "request", ..] => Text(source)
    else => none
  }
}

// A team gathers a whole release on such a branch. "main" isn't one, since forks send changes from
// it.
pub fn merges_shared_branch(subject: Str) -> Bool {
  name = (source_branch(subject) else return false).lower_ascii()
  shared_names.has(name) or name.starts_with("release/") or name.starts_with("release-")
}
