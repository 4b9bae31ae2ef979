// Builds the logs that the tests paste.

// One commit, as `git log` prints it.
pub fn commit(
  hash: Str,
  message: Str,
  author: Str = "Ada <ada@example.com>",
  day: Int = 7,
) -> Text {
  indented = message.lines().map(line => "    {line}").join("\n")
  "commit {hash}\nAuthor: {author}\nDate:   Thu Jan {day} 10:00:00 2027 +0000\n\n{indented}\n\n"
}

// A commit as `git log --parents` prints it, less the date. `ids` is its hash and its parents'.
pub fn undated(ids: Str, message: Str, author: Str = "Ada") -> Text {
  merge = if ids.words().list() is [_, trunk, branch] { "Merge: {trunk} {branch}\n" } else { "" }
  indented = message.lines().map(line => "    {line}").join("\n")
  "commit {ids}\n{merge}Author: {author} <{author.lower_ascii()}@example.com>\n\n{indented}\n\n"
}

// `titled` is GitHub, when it's set to name a merge after its request.
pub table Host | sign: Str {
  github       | "#"
  gitlab       | "!"
  bitbucket    | "#"
  gitea        | "#"
  titled       | "#"
}

// The message that a host writes when it merges a request. GitHub's `source` starts with its owner.
pub fn Host.merge_from(self, source: Str, number: Int, body: Str) -> Text {
  (title, description) = (body.cut('\n').0, body.cut('\n').1 else "")
  match self {
    :github => "Merge pull request #{number} from {source}\n\n{body}"
    :gitlab =>
      "Merge branch '{source}' into 'main'\n\n{body}\n\nSee merge request acme/app!{number}"
    :bitbucket => "Merged in {source} (pull request #{number})\n\n{body}"
    :gitea => "Merge pull request '{title}' (#{number}) from {source} into main\n{description}"
      + "\n\nReviewed-on: https://example.org/acme/app/pulls/{number}"
    :titled => "{title} (#{number})\n{description}"
  }
}

pub fn Host.merge_message(self, number: Int, body: Str) -> Text {
  @merge_from(if self == :github { "ada/branch" } else { "config" }, number, body)
}

pub fn request(ids: Str, number: Int, body: Str, host: Host = :github) -> Text {
  undated(ids, host.merge_message(number, body))
}

// The same log as plain `git log` prints it, where only a merge has its parents.
pub fn without_parents(log: Str) -> Text {
  log.lines().map(line => if line.starts_with("commit ") { line[..14] } else { line }).join("\n")
}

// Builds a log as `git log --parents` prints it, from its oldest commit on. The first commit's
// hash is 1000001, and each merge comes after its own commits.
pub data Trunk {
  log: Text = "",
  head: Int = 1_000_000,
  last: Int = 1_000_000,
  author: Text = "Ada",
}

// The commits and merges from here on are this person's.
pub fn Trunk.signed(self, author: Str) -> Trunk { Trunk { ..self, author } }

pub fn Trunk.push(self, message: Str) -> Trunk {
  id = @last + 1
  Trunk {
    ..self,
    log: undated("{id} {@head}", message, author: @author) + @log,
    head: id,
    last: id,
  }
}

// Merges a branch that was started from this trunk.
pub fn Trunk.merge_as(self, branch: Trunk, message: Str) -> Trunk {
  id = branch.last + 1
  Trunk {
    ..self,
    log: undated("{id} {@head} {branch.head}", message, author: @author) + branch.log,
    head: id,
    last: id,
  }
}

pub fn Trunk.merge_branch(
  self,
  branch: Trunk,
  number: Int,
  body: Str,
  host: Host = :github,
) -> Trunk {
  @merge_as(branch, host.merge_message(number, body))
}

pub fn Trunk.merge(self, number: Int, body: Str, commits: [Str], host: Host = :github) -> Trunk {
  var branch = copy self
  for message in commits { branch = branch.push(message) }
  @merge_branch(branch, number, body, host: host)
}

// The first commit's place is 1.
pub fn revert_at(place: Int) -> Text { "Revert it\n\nThis reverts commit {1_000_000 + place}." }

// The message that `git revert` writes for the commit at that place.
pub fn git_revert(subject: Str, place: Int) -> Text {
  "Revert \"{subject}\"\n\nThis reverts commit {1_000_000 + place}."
}

pub fn adas_three() -> Trunk {
  Trunk {}
    .push("fix: crash on save (#22)")
    .push("feat: add export (#21)")
    .push("feat: add import (#24)")
}

pub fn team_log() -> Trunk {
  adas_three()
    .signed("Bo")
    .push("perf: speed up start (#23)")
    .signed("Cy")
    .push("docs: fix links")
    .push("docs: rewrite the guide")
}

pub fn dark_mode_log(host: Host = :github) -> Trunk {
  commits: List<Str> = ["Add a theme picker", "Fix picker colors", "Address review"]
  Trunk {}.merge(10, "Dark mode\n\nCloses #7", commits, host: host).push("fix: dark contrast (#7)")
}

// A plain list, newest first as git prints it. The lines are given oldest first.
pub fn list_of(lines: [Str]) -> Text { lines.reversed().join("\n") }
