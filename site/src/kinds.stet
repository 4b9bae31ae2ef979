// The kinds of change, the headings that they go under, and how a message's kind is told.

pub table Heading | title: Str {
  breaking        | "Breaking changes"
  security        | "Security"
  features        | "New features"
  improvements    | "Improvements"
  fixes           | "Fixes"
  removed         | "Removed"
  other           | "Other changes"
  maintenance     | "Maintenance"
}

// Of the changes in a group, the one with the lowest rank gives the entry its title.
pub table Kind | label: Str       | heading: Heading | rank: Int {
  feature      | "Features"       | :features        | 0
  removal      | "Removals"       | :removed         | 1
  security     | "Security fixes" | :security        | 2
  improvement  | "Improvements"   | :improvements    | 3
  fix          | "Fixes"          | :fixes           | 3
  other        | "Other changes"  | :other           | 3
  dependencies | "Dependencies"   | :maintenance     | 4
  docs         | "Docs"           | :maintenance     | 4
  tests        | "Tests"          | :maintenance     | 4
  build        | "Build and CI"   | :maintenance     | 4
  refactoring  | "Refactoring"    | :maintenance     | 4
  merges       | "Merges"         | :maintenance     | 4
  housekeeping | "Housekeeping"   | :maintenance     | 4
}

pub fn Kind.is_chore(self) -> Bool { @heading == :maintenance }

// A change of such a kind is news even beside another, so it isn't a mere follow-up.
pub fn Kind.is_news(self) -> Bool { self is :feature | :removal | :security }

// The kind that a prefix such as "feat:" declares.
pub fn declared_by(prefix: Str) -> Kind? {
  match prefix {
    "feat" | "feature" | "add" | "added" | "new" => :feature
    "fix" | "fixed" | "bugfix" | "hotfix" | "bug" => :fix
    "perf" | "improve" | "improvement" | "enhancement" => :improvement
    "security" | "sec" => :security
    "remove" | "removed" | "deprecate" => :removal
    "deps" | "deps-dev" | "dependencies" => :dependencies
    "doc" | "docs" | "readme" => :docs
    "test" | "tests" | "e2e" => :tests
    "build" | "ci" => :build
    "refactor" | "style" | "lint" => :refactoring
    "chore" | "release" | "wip" => :housekeeping
    else => none
  }
}

fn kind_of_verb(verb: Str) -> Kind {
  match verb {
    "add" | "adds" | "added" | "introduce" | "implement" | "support" | "allow" | "new" => :feature
    "fix" | "fixes" | "fixed" | "correct" | "prevent" | "avoid" | "handle" | "resolve" | "repair"
      | "stop" | "don't" => :fix
    "improve" | "improved" | "speed" | "optimize" | "optimise" | "reduce" => :improvement
    "remove" | "removed" | "drop" | "delete" | "deprecate" => :removal
    "bump" => :dependencies
    "document" => :docs
    "test" => :tests
    "refactor" | "refactored" | "tidy" | "cleanup" | "reformat" | "lint" => :refactoring
    "wip" | "oops" | "typo" | "nit" | "nits" => :housekeeping
    else => :other
  }
}

// A title is a chore if it opens this way, or does so after its verb, as in "Fix flaky test".
// Looking any further would hide a change such as "Add export to Google Docs".
fn chore_opened_by(words: [Text]) -> Kind? {
  match words {
    ["merge", "branch" | "branches" | "pull" | "remote-tracking" | "tag", ..] => :merges
    ["readme" | "readme.md" | "changelog" | "changelog.md" | "docs" | "documentation", ..] => :docs
    ["tests" | "flaky", ..] | ["test"] | ["test", "for", ..] | ["unit", "test" | "tests", ..] =>
      :tests
    ["ci", ..] | ["build"] => :build
    ["dependencies" | "deps" | "lockfile", ..] => :dependencies
    ["unused" | "lint", ..] | ["dead", "code", ..] | ["clean", "up", ..] => :refactoring
    ["typo" | "typos", ..] | ["review", "comments" | "feedback", ..] | ["bump", "version", ..] =>
      :housekeeping
    ["release" | "version", number] if is_version(number) => :housekeeping
    [number] if is_version(number) => :housekeeping
    else => none
  }
}

fn is_version(word: Str) -> Bool {
  word.has('.') and word.trim_prefix("v").get(0) is some('0'..='9')
}

fn is_about_security(word: Str) -> Bool {
  word.starts_with("cve-") or word.starts_with("vulnerabilit") or word is "xss" | "csrf"
}

fn guess(words: [Text]) -> Kind {
  verb = words.first() else return :other
  chore_opened_by(words) else chore_opened_by(words[1..]) else kind_of_verb(verb)
}

// `words` are the title's, in lower case and without articles.
pub fn classify(declared: Kind?, scope: Str, words: [Text]) -> Kind {
  // What its author calls a feature or a security fix is news, whatever its scope and words are.
  claim if declared is some(:feature | :security) { result.is_news() }

  kind = declared else guess(words)
  if (kind is :fix | :dependencies | :other or scope == "deps")
      and words.any(word => is_about_security(word)) {
    return :security
  }

  // "fix(ci):" mends the project's own machinery, and nothing that users have.
  if kind is :feature | :security { return kind }
  if declared_by(scope) is some(area) and area.is_chore() { area } else { kind }
}
