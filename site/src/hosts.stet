// Tells the merge of a pull request by what GitHub, GitLab, Bitbucket or Gitea writes in it.
import ./issues

const shared_names: List<Text> = ["develop", "development", "dev", "staging", "next", "release"]

// What a host has put in the subject of a merge. Any other subject has none of these.
pub data MergeSubject {
  number: Text? = none,
  is_numbered_in_body: Bool = false,
  branch: Str? = none,
  title: Str? = none,
}

// "Merge pull request #20 from bo/tags", where the owner's name comes before the branch's.
fn read_github(line: Str, words: [Str]) -> MergeSubject {
  MergeSubject {
    number: line.strip_prefix("Merge pull request ").map(rest => Text(rest.cut(' ').0)),
    branch: if words is [_, _, _, _, "from", source, ..] { source.cut('/').1 } else { none },
  }
}

// "Merge branch 'tags' into 'main'", which is also what git writes by itself.
fn read_gitlab(line: Str, quoted: Str) -> MergeSubject {
  MergeSubject {
    is_numbered_in_body: line.starts_with("Merge branch '"),
    branch: quoted.strip_prefix("'")?.strip_suffix("'"),
  }
}

// "Merged in tags (pull request #20)".
fn read_bitbucket(words: [Str]) -> MergeSubject {
  MergeSubject { number: issues.read(words.get(5) else ""), branch: words[2] }
}

// What follows the first quote in "Merge pull request 'Tags' (#20) from bo/app:tags into main". The
// title may have anything in it, but a branch's name has no spaces, so it's the last quote before a
// space that closes it.
fn read_gitea(quoted: Str) -> MergeSubject? {
  (title, rest) = quoted.cut_last_text("' (")
  [number, "from", source, ..] = (try rest).words().list() else return none
  MergeSubject { title, number: try issues.read(number), branch: source.cut(':').1 else source }
}

// This is the one place that tells the hosts apart, so a new one is added here.
pub fn read_subject(line: Str) -> MergeSubject {
  if line.strip_prefix("Merge pull request '") is some(quoted) {
    return read_gitea(quoted) else MergeSubject {}
  }

  words = line.words().list()
  match words {
    ["Merge", "pull", "request", ..] => read_github(line, words)
    ["Merge", "branch", quoted, ..] => read_gitlab(line, quoted)
    ["Merged", "in", _, "(pull", "request", ..] => read_bitbucket(words)
    else => MergeSubject {}
  }
}

// A team gathers a whole release on such a branch. "main" isn't one, since forks send changes from
// it.
fn is_shared_branch(written: Str) -> Bool {
  name = written.lower_ascii()
  shared_names.has(name) or (name.first_bytes(8) is "release/" | "release-" and not name.has(' '))
}

pub fn MergeSubject.is_from_shared_branch(self) -> Bool {
  is_shared_branch(@branch else return false)
}

// GitLab gives the number in a line of the body, such as "See merge request acme/app!20".
pub fn number_in_footer(line: Str) -> Text? {
  (_, number) = (try line.strip_prefix("See merge request ")).cut('!')
  issues.read("!{try number}")
}

// The request's description may send readers to another, and GitLab's own line comes after that.
fn number_in_body(body: [Text]) -> Text? {
  try body.filter_map(line => number_in_footer(line)).last()
}

// The GitLab request that any other commit may be, such as a squash that ends "(!20)".
pub fn gitlab_number(subject: Str, body: [Text]) -> Text? {
  number_in_body(body)
    else issues.read("!{try (try subject.strip_suffix(")")).cut_last_text("(!").1}")
}

// Where a merge has its request's title. With `whole_subject`, only the number is beside it.
pub type TitlePlace = body | part_of_subject | whole_subject

// A request's merge that gives its title, whichever host wrote it.
pub data TitledMerge {
  number: Text,
  // This ends with the number, as a squash's subject does.
  title: Text,
  title_place: TitlePlace,
  // The title as it was written, and then the rest of what the merge says.
  lines: List<Text>,
  is_from_shared_branch: Bool,
}

// Words for a merge that say nothing of its request but the number.
pub fn bare_words(number: Str) -> Text { "Merge pull request {number}" }

// GitHub can name a merge after its request, as in "Add tags (#20)".
fn title_and_number(subject: Str) -> (Str, Text)? {
  if subject.cut(' ').0.trim_suffix(":") == "Merge" { return none }
  (title, digits) = (try subject.strip_suffix(")")).cut_last_text("(#")
  number = "#{try digits}"
  if issues.read(number) == number { (title.trim(), number) } else { none }
}

fn titled_in_subject(
  said: MergeSubject,
  written: Str,
  number: Str,
  description: [Text],
) -> TitledMerge {
  title = if written.is_blank() { bare_words(number) } else { Text(written) }
  lines: List<Text> = [title, ""]

  // A subject that's just the title names no branch, so the title has to serve for its name.
  is_whole = said.number is none
  TitledMerge {
    number,
    title: "{title} ({number})",
    title_place: if is_whole { :whole_subject } else { :part_of_subject },
    lines: lines + description,
    is_from_shared_branch: if is_whole {
      is_shared_branch(title)
    } else {
      said.is_from_shared_branch()
    },
  }
}

// A request's title is in its merge's subject, or else is the first line of the body. With no
// title, this is none. `parents` is how many the log gives.
pub fn read_merge(subject: Str, body: [Text], parents: Int) -> TitledMerge? {
  said = read_subject(subject)
  if (said.title, said.number) is (some(title), some(number)) {
    // With --oneline, there's no telling whether its commits are in the log to speak for it.
    if parents == 0 and body.is_empty() { return none }
    description = body.filter(line => not line.starts_with("Reviewed-on: "))
    return titled_in_subject(said, title, number, description)
  }

  // Only its parents tell such a merge from a squash.
  if parents > 1 and title_and_number(subject) is some((title, number)) {
    return titled_in_subject(said, title, number, body)
  }

  title_at = try body.find_where(line => not line.is_empty())
  number = try if said.is_numbered_in_body {
    number_in_body(body[title_at + 1..])
  } else {
    said.number
  }

  TitledMerge {
    number,
    title: "{body[title_at]} ({number})",
    title_place: :body,
    lines: body[title_at..],
    is_from_shared_branch: said.is_from_shared_branch(),
  }
}
