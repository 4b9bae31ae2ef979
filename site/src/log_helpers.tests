// Builds the logs that the tests paste. Use a Trunk, unless the test is about the hashes, the dates
// or the parents themselves, which `commit` lets it choose.

// One commit, as `git log` prints it. `ids` is its hash, and then any parents that the log gives.
// An author who is given with no address gets one.
pub fn commit(ids: Str, message: Str, author: Str = "Ada", day: Int? = 7) -> Text {
  var text = "commit {ids}\n"
  if ids.words().list() is [_, trunk, branch] { text.add("Merge: {trunk} {branch}\n") }
  address = if author.has('<') { "" } else { " <{author.lower_ascii()}@example.com>" }
  text.add("Author: {author}{address}\n")
  if day is some(number) { text.add("Date:   Thu Jan {number} 10:00:00 2027 +0000\n") }
  "{text}\n{message.lines().map(line => "    {line}").join("\n")}\n\n"
}

// A plain list, newest first as git prints it. The lines are given oldest first.
pub fn list_of(lines: [Str]) -> Text { lines.reversed().join("\n") }

// The same log as plain `git log` prints it, where only a merge has its parents.
pub fn without_parents(log: Str) -> Text {
  log.lines().map(line => if line.starts_with("commit ") { line[..14] } else { line }).join("\n")
}

// How a drawn subject opens. Each generated test narrows this to those that its rule turns on, so
// that they meet often.
pub table Prefix | text: Str {
  plain          | ""
  feature        | "feat: "
  fix            | "fix: "
  perf           | "perf: "
  security       | "security: "
  removal        | "remove: "
  docs           | "docs: "
  ci             | "ci: "
  chore          | "chore: "
  breaking_feat  | "feat!: "
  breaking_fix   | "fix!: "
  breaking_chore | "chore!: "
  tagged         | "[breaking] "
  footer         | "BREAKING CHANGE: "
}

// `titled` is GitHub, when it's set to name a merge after its request.
pub table Host | sign: Str {
  github       | "#"
  gitlab       | "!"
  bitbucket    | "#"
  gitea        | "#"
  titled       | "#"
}

// The message that a host writes when it merges a request. The first line of `body` is the title.
// Only GitHub's usual form names the branch's owner.
pub fn Host.merge_message(
  self,
  number: Int,
  body: Str,
  source: Str = "config",
  owner: Str = "acme",
) -> Text {
  (title, description) = (body.cut('\n').0, body.cut('\n').1 else "")
  match self {
    :github => "Merge pull request #{number} from {owner}/{source}\n\n{body}"
    :gitlab =>
      "Merge branch '{source}' into 'main'\n\n{body}\n\nSee merge request acme/app!{number}"
    :bitbucket => "Merged in {source} (pull request #{number})\n\n{body}"
    :gitea => "Merge pull request '{title}' (#{number}) from {source} into main\n{description}"
      + "\n\nReviewed-on: https://example.org/acme/app/pulls/{number}"
    :titled => "{title} (#{number})\n{description}"
  }
}

// A log as `git log --parents` prints it, less the dates, which is built from its oldest commit on.
// The commit at the first place has the hash 1000001, and each merge comes after its own commits.
pub data Trunk {
  log: Text = "",
  head: Int = 1_000_000,
  last: Int = 1_000_000,
  author: Text = "Ada",
}

// The place of the latest commit, on any branch.
pub fn Trunk.size(self) -> Int { @last - 1_000_000 }

// The commits and merges from here on are this person's.
pub fn Trunk.signed(self, author: Str) -> Trunk { Trunk { ..self, author } }

pub fn Trunk.push(self, message: Str) -> Trunk {
  id = @last + 1
  added = commit("{id} {@head}", message, author: @author, day: none)
  Trunk { ..self, log: added + @log, head: id, last: id }
}

// Merges a branch that was started from this trunk, with any message.
pub fn Trunk.merge_as(self, branch: Trunk, message: Str) -> Trunk {
  id = branch.last + 1
  added = commit("{id} {@head} {branch.head}", message, author: @author, day: none)
  Trunk { ..self, log: added + branch.log, head: id, last: id }
}

// Merges such a branch as a request.
pub fn Trunk.merge_branch(
  self,
  branch: Trunk,
  number: Int,
  body: Str,
  host: Host = :github,
  source: Str = "config",
) -> Trunk {
  @merge_as(branch, host.merge_message(number, body, source: source))
}

// Merges a request that has these commits. With none, the log is as --first-parent gives it, where
// the merge's second parent is missing.
pub fn Trunk.merge(
  self,
  number: Int,
  body: Str,
  commits: [Str],
  host: Host = :github,
  source: Str = "config",
) -> Trunk {
  var branch = if commits.is_empty() { Trunk { ..@push(""), log: @log } } else { copy self }
  for message in commits { branch = branch.push(message) }
  @merge_branch(branch, number, body, host: host, source: source)
}

// Reverts the commit at that place on a Trunk. Given its subject, it's what `git revert` writes.
pub fn revert_at(place: Int, subject: Str? = none) -> Text {
  named = if subject is some(quoted) { "\"{quoted}\"" } else { "it" }
  "Revert {named}\n\nThis reverts commit {1_000_000 + place}."
}

pub fn adas_three() -> Trunk {
  Trunk {}
    .push("fix: crash on save (#22)")
    .push("feat: add export (#21)")
    .push("feat: add import (#24)")
}

pub fn team_log() -> Trunk {
  adas_three()
    .signed("Bo")
    .push("perf: speed up start (#23)")
    .signed("Cy")
    .push("docs: fix links")
    .push("docs: rewrite the guide")
}

pub fn dark_mode_log(host: Host = :github) -> Trunk {
  commits: List<Str> = ["Add a theme picker", "Fix picker colors", "Address review"]
  Trunk {}.merge(10, "Dark mode\n\nCloses #7", commits, host: host).push("fix: dark contrast (#7)")
}
