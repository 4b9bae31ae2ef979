// Tells the merge of a pull request by what GitHub, GitLab, Bitbucket or Gitea writes in it.
import ./issues

const shared_names: List<Text> = ["develop", "development", "dev", "staging", "next", "release"]

const gitea_opening = "Merge pull request '"

pub data Request {
  number: Text,
  // This ends with the number, as a squash's subject does.
  title: Text,
  // The title as it was written, and then the rest of what the merge says.
  lines: List<Text>,
  is_titled_in_subject: Bool = false,
}

data GiteaSubject { title: Str, number: Text, branch: Str }

// Reads "Merge pull request 'Tags' (#20) from bo/app:tags into main". The title may have anything
// in it, but a branch's name has no spaces, so it's the last quote before a space that closes it.
fn read_gitea(line: Str) -> GiteaSubject? {
  (title, rest) = (try line.strip_prefix(gitea_opening)).cut_last_text("' (")
  [number, "from", source, ..] = (try rest).words().list() else return none
  GiteaSubject { title, number: try issues.read(number), branch: source.cut(':').1 else source }
}

// All but GitLab give the request's number in the subject of its merge.
pub fn number_in_subject(line: Str) -> Text? {
  if line.starts_with(gitea_opening) { return (try read_gitea(line)).number }
  if line.strip_prefix("Merge pull request ") is some(rest) { return rest.cut(' ').0 }
  ["Merged", "in", _, "(pull", "request", number, ..] = line.words().list() else return none
  issues.read(number)
}

// GitLab gives it in a line of the body, such as "See merge request acme/app!20".
pub fn number_in_footer(line: Str) -> Text? {
  (_, number) = (try line.strip_prefix("See merge request ")).cut('!')
  issues.read("!{try number}")
}

// The request's description may send readers to another, and GitLab's own line comes after that.
fn number_in_body(body: [Text]) -> Text? {
  try body.filter_map(line => number_in_footer(line)).last()
}

fn number_of(subject: Str, below_title: [Text]) -> Text? {
  if not subject.starts_with("Merge branch '") { return number_in_subject(subject) }
  number_in_body(below_title)
}

// The GitLab request that any other commit may be, such as a squash that ends "(!20)".
pub fn gitlab_number(subject: Str, body: [Text]) -> Text? {
  number_in_body(body)
    else issues.read("!{try (try subject.strip_suffix(")")).cut_last_text("(!").1}")
}

// GitHub can name a merge after its request, as in "Add tags (#20)".
fn title_and_number(subject: Str) -> (Str, Text)? {
  if subject.cut(' ').0.trim_suffix(":") == "Merge" { return none }
  (title, digits) = (try subject.strip_suffix(")")).cut_last_text("(#")
  number = "#{try digits}"
  if issues.read(number) == number { (title.trim(), number) } else { none }
}

// A routine subject that says nothing of a request but its number.
pub fn bare_subject(number: Str) -> Text { "Merge pull request {number}" }

fn titled_in_subject(written: Str, number: Str, description: [Text]) -> Request {
  title = if written.is_blank() { bare_subject(number) } else { Text(written) }
  lines: List<Text> = [title, ""]
  Request {
    number,
    title: "{title} ({number})",
    lines: lines + description,
    is_titled_in_subject: true,
  }
}

// A request's title is in its merge's subject, or else is the first line of the body. With no
// title, this is none. `parents` is how many the log gives.
pub fn request_of(subject: Str, body: [Text], parents: Int) -> Request? {
  if read_gitea(subject) is some(GiteaSubject { title, number, .. }) {
    // With --oneline, there's no telling whether its commits are in the log to speak for it.
    if parents == 0 and body.is_empty() { return none }
    return titled_in_subject(title, number, body.filter(it => not it.starts_with("Reviewed-on: ")))
  }

  // Only its parents tell such a merge from a squash.
  if parents > 1 and title_and_number(subject) is some((title, number)) {
    return titled_in_subject(title, number, body)
  }

  title_at = try body.find_where(line => not line.is_empty())
  number = try number_of(subject, body[title_at + 1..])
  Request { title: "{body[title_at]} ({number})", number, lines: body[title_at..] }
}

// The branch that a merge's subject names as its source. GitHub puts the owner's name before it.
fn source_branch(subject: Str) -> Text? {
  if subject.starts_with(gitea_opening) { return Text((try read_gitea(subject)).branch) }
  match subject.words().list() {
    ["Merge", "pull", "request", _, "from", source, ..] => Text(try source.cut('/').1)
    ["Merge", "branch", quoted, ..] => Text(try (try quoted.strip_prefix("'")).strip_suffix("'"))
    ["Merged", "in", source, "(pull", "request", ..] => Text(source)
    else => none
  }
}

// A team gathers a whole release on such a branch. "main" isn't one, since forks send changes from
// it.
pub fn is_shared_branch(written: Str) -> Bool {
  name = written.lower_ascii()
  shared_names.has(name) or (name.first_bytes(8) is "release/" | "release-" and not name.has(' '))
}

pub fn merges_shared_branch(subject: Str) -> Bool {
  is_shared_branch(source_branch(subject) else return false)
}
