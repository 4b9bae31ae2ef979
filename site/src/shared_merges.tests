// Draws any work on a shared branch, and checks the notes against those from just before its merge.
import ./choices { Choices }
import ./helpers { Host, Trunk, groups_with, revert_at, without_parents }
import ./kinds { Heading, Kind }
import ./release

table Prefix | text: Str {
  plain      | ""
  feature    | "feat: "
  fix        | "fix: "
  perf       | "perf: "
  docs       | "docs: "
  breaking   | "feat!: "
}

// There are few topics and issues, so that they're often shared.
type Topic = tags | themes | sync
type Issue = Int where 1 <= it <= 2

data Change { prefix: Prefix, topic: Topic, issue: Issue? }

type Step = push(Change) | request(title: Change, commit: Change) | revert(choice: u8)
type Steps = List<Step> where it.size <= 6

type Stem = develop | development | dev | staging | next | release
type Source = whole(Stem) | below_release(Topic) | after_release(u8)

data Merge { host: Host, source: Source, is_in_capitals: Bool, prefix: Prefix }

fn Change.text(self) -> Text {
  "{@prefix.text}{@topic.name}{if @issue is some(issue) { " (#{issue})" } else { "" }}"
}

fn played(take trunk: Trunk, steps: [Step], host: Host) -> Trunk {
  for step in steps {
    size = trunk.last - 1_000_000
    trunk = match step {
      :push(change) => trunk.push(change.text())
      :request(title, commit) => trunk.merge(100 + size, title.text(), [commit.text()], host: host)
      :revert(choice) => trunk.push(revert_at(1 + Int(choice) % size))
    }
  }

  trunk
}

fn Merge.message(self) -> Text {
  name: Text = match @source {
    :whole(stem) => stem.name
    :below_release(topic) => "release/{topic.name}"
    :after_release(minor) => "release-2.{minor}"
  }

  owner = if @host == :github { "acme/" } else { "" }
  branch = if @is_in_capitals { name.upper_ascii() } else { name }
  @host.merge_from("{owner}{branch}", 30, "{@prefix.text}Sprint 42")
}

// Each entry's heading, lines and numbers, with every chore shown but merges.
fn entries_of(log: Str, has_parents: Bool) -> List<(Heading, List<Text>, List<Text>)> {
  choices = Choices { shown_chores: Kind.all.filter(kind => kind != :merges) }
  groups = groups_with(if has_parents { Text(log) } else { without_parents(log) }, choices)
  release.distill(groups, choices).entries
    .map(entry => (entry.heading, entry.lines.map(line => line.text), entry.issues))
}

test "merging a shared branch changes no entry, and only adds one if it's breaking" (
  on_trunk: Steps,
  on_branch: Steps,
  merge: Merge,
  has_parents: Bool,
) {
  trunk = played(Trunk {}.push("fix: crash"), on_trunk, merge.host)
  branch = played(trunk.push("fix: stall"), on_branch, merge.host)
  before = entries_of(branch.log, has_parents)
  after = entries_of(trunk.merge_as(branch, merge.message()).log, has_parents)
  expect after.get(before.size) is none or merge.prefix == :breaking
  expect after.filter(((heading, lines, _)) => heading != :breaking or lines != ["Sprint 42"])
    == before
}
