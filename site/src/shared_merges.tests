// Draws any work on a shared branch, and checks the notes against those from just before its merge.
import ./choices { Choices }
import ./kinds { Heading, Kind }
import ./log_helpers { Host, Prefix, Trunk, revert_at, without_parents }
import ./stage_helpers { Stages }
import ./subject

type Drawn = Prefix where it is :plain | :feature | :fix | :perf | :docs | :breaking_feat

// There are few topics and issues, so that they're often shared.
type Topic = tags | themes | sync
type Issue = Int where 1 <= it <= 2

data Change { prefix: Drawn, topic: Topic, issue: Issue? }

type Step = push(Change) | request(title: Change, commit: Change) | revert(choice: u8)
type Steps = List<Step> where it.size <= 6

type Stem = develop | development | dev | staging | next | release
type Source = whole(Stem) | below_release(Topic) | after_release(u8)

// Its body may close issues or mend a commit, and its own number may be one that the work cites.
data Merge {
  host: Host,
  source: Source,
  is_in_capitals: Bool,
  prefix: Drawn,
  number: Issue?,
  closes: (Issue?, Issue?),
  mends: u8?,
}

// With `title_only`, the log lacks the branch's commits.
type Format = with_parents | plain | title_only

fn Change.text(self) -> Text {
  "{@prefix.text}{@topic.name}{if @issue is some(issue) { " (#{issue})" } else { "" }}"
}

fn played(take trunk: Trunk, steps: [Step], host: Host) -> Trunk {
  for step in steps {
    size = trunk.size()
    trunk = match step {
      :push(change) => trunk.push(change.text())
      :request(title, commit) => trunk.merge(100 + size, title.text(), [commit.text()], host: host)
      :revert(choice) => trunk.push(revert_at(1 + Int(choice) % size))
    }
  }

  trunk
}

fn Merge.branch(self) -> Text {
  name: Text = match @source {
    :whole(stem) => stem.name
    :below_release(topic) => "release/{topic.name}"
    :after_release(minor) => "release-2.{minor}"
  }

  if @is_in_capitals { name.upper_ascii() } else { name }
}

// Where a merge names no branch, only its title can show that it's from a shared one.
fn Merge.title(self) -> Text {
  if @host == :titled { @branch() } else { "{@prefix.text}Sprint 42" }
}

fn Merge.message(self) -> Text {
  var body = "{@title()}\n"
  for closed in [@closes.0, @closes.1] {
    if closed is some(issue) { body.add("\nCloses #{issue}") }
  }

  if @mends is some(choice) { body.add("\nFixes: {1_000_001 + Int(choice) % 8}") }
  @host.merge_message(@number else 30, body, source: @branch())
}

// Each entry's heading, lines and numbers, with every chore shown but merges.
fn entries_of(log: Str, format: Format) -> List<(Heading, List<Text>, List<Text>)> {
  choices = Choices { shown_chores: Kind.all.filter(kind => kind != :merges) }
  pasted = if format == :plain { without_parents(log) } else { Text(log) }
  Stages(pasted, choices).distilled.entries
    .map(entry => (entry.heading, entry.lines.map(line => line.text), entry.issues))
}

test "merging a shared branch changes no entry, and adds at most its title" (
  on_trunk: Steps,
  on_branch: Steps,
  merge: Merge,
  format: Format,
) {
  trunk = played(Trunk {}.push("fix: crash"), on_trunk, merge.host)
  var branch = played(trunk.push("fix: stall"), on_branch, merge.host)
  if format == :title_only { branch.log = trunk.log }
  before = entries_of(branch.log, format)
  after = entries_of(trunk.merge_as(branch, merge.message()).log, format)
  may_add_title = merge.title().has('!') or format == :title_only
  title: List<Text> = [subject.read(merge.title()).title]
  expect after.filter(((_, lines, _)) => not may_add_title or lines != title) == before
}
