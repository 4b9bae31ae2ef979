// Plays out a team's work with pull requests, and checks the notes against what really happened.
import ./choices { Choices, Edit }
import ./doubts
import ./groups
import ./log_helpers { Host, commit, without_parents }
import ./stage_helpers { Stages, history_of }

// There are few topics, so that titles are often used twice.
type Topic = tags | themes | sync
type Few = Int where 1 <= it <= 3

// Where a request says that it's breaking, apart from in its commits.
table Mark | prefix: Str {
  unmarked | "feat:"
  bang     | "feat!:"
  tag      | "[breaking] feat:"
  word     | "BREAKING: feat:"
  footer   | "feat:"
}

type Step =
  | push
  | merge(
    topic: Topic,
    commits: Few,
    repeats_title: Bool,
    mark: Mark,
    marks_commit: Bool,
    is_behind: Bool,
  )
  // GitHub's Revert button, on the last thing that was done about a topic. That may be a revert.
  | revert_topic(topic: Topic, is_merged: Bool, does_more: Bool)
  | revert_commit(choice: u8)

type Steps = List<Step> where it.size <= 12

data Commit {
  parents: List<Int>,
  message: Text,
  // This is false for merges and reverts.
  is_work: Bool = false,
  // It's the merge of a request that isn't a revert's.
  has_title: Bool = false,
  mark: Mark = :unmarked,
  // Its title quotes another's mark, and the revert that it brings in isn't its last commit.
  buries_quote: Bool = false,
  undoes: List<Int> = [],
  brought_in: List<Int> = [],
}

// The commit -1 is the last release, which isn't in the log.
data Repository {
  host: Host,
  commits: List<Commit> = [],
  head: Int = -1,
  // The last commit or merge about each topic, and its title.
  last: Map<Topic, (Int, Text)> = Map(),
}

fn hash(at: Int) -> Text { "{1_000_001 + at}" }

fn Repository.add(edit self, commit: Commit) -> Int {
  @commits.push(commit)
  @commits.size - 1
}

fn Repository.merge(edit self, title: Str, branch: [Int], mark: Mark = :unmarked) {
  footer = if mark == :footer { "\n\nBREAKING CHANGE: Read the guide." } else { "" }
  @head = @add(Commit {
    parents: [@head, branch[branch.size - 1]],
    message: @host.merge_message(@commits.size, "{title}{footer}"),
    has_title: not title.starts_with("Revert"),
    mark,
    brought_in: branch,
  })
}

fn Repository.play(edit self, step: Step) {
  match step {
    :push => {
      @head = @add(Commit { parents: [@head], message: "fix: bug {@commits.size}", is_work: true })
    }
    :merge(topic, size, repeats_title, mark, marks_commit, is_behind) => {
      title = "{mark.prefix} add {topic.name}"
      var branch = List<Int>()
      for index in 0..size {
        own = if marks_commit and index == size - 1 { Mark.bang } else { Mark.unmarked }
        var commit = Commit {
          parents: [branch.last() else @head],
          message: "{own.prefix} part {@commits.size}",
          is_work: true,
          mark: own,
        }

        if repeats_title and index == 0 {
          commit.message = title
          commit.mark = if mark == :footer { :unmarked } else { mark }
        }

        branch.push(@add(commit))
      }

      // The trunk moves on, both before the branch catches up with it and after.
      if is_behind {
        @play(:push)
        parents: List<Int> = [branch[branch.size - 1], @head]
        branch.push(@add(Commit { parents, message: "Merge branch 'main' into branch" }))
        @play(:push)
      }

      @merge(title, branch, mark: mark)
      @last[topic] = (@head, title)
    }
    :revert_topic(topic, is_merged, does_more) => {
      (target, quoted) = @last.get(topic) else return
      title = "Revert \"{quoted}\""
      undoes = [target] + @commits[target].brought_in
      revert = @add(Commit { parents: [@head], message: title, undoes })
      if is_merged and does_more {
        message = "fix: bug {@commits.size}"
        more = @add(Commit { parents: [revert], message, is_work: true })
        @merge(title, [revert, more])
        is_on = title.count("Revert") % 2 == 0
        @commits[@head].buries_quote =
          is_on and (title.has('!') or title.lower_ascii().contains("breaking"))
      } else if is_merged {
        @merge(title, [revert])
      } else {
        @head = revert
      }

      @last[topic] = (@head, title)
    }
    :revert_commit(choice) => {
      work = List.filled_by(@commits.size, at => at).filter(at => @commits[at].is_work)
      if work.is_empty() { return }
      target = work[Int(choice) % work.size]
      subject = "Revert \"{@commits[target].message}\""
      message = "{subject}\n\nThis reverts commit {hash(target)}."
      @head = @add(Commit { parents: [@head], message, undoes: [target] })

      // If two reverts read alike, it's the later one that a title can name.
      for topic in Topic.all {
        is_off = (@last.get(topic) else continue).1.count("Revert") % 2 == 1
        if is_off and subject.contains(topic.name) { @last[topic] = (@head, subject) }
      }
    }
  }
}

fn played(steps: [Step], host: Host) -> Repository {
  var repository = Repository { host }
  for step in steps { repository.play(step) }
  repository
}

fn Repository.is_in_effect(self, at: Int) -> Bool {
  for later in at + 1..@commits.size {
    if @commits[later].undoes.has(at) and @is_in_effect(later) { return false }
  }

  true
}

// Whether users have to be told that this commit or request is breaking.
fn Repository.breaks(self, at: Int) -> Bool {
  commit = @commits[at]
  if commit.mark == :unmarked or not @is_in_effect(at) { return false }
  if commit.is_work { return true }
  left = commit.brought_in.filter(own => @commits[own].is_work and @is_in_effect(own))
  not left.is_empty() and (commit.mark == :footer or not left.any(own => @breaks(own)))
}

fn Repository.hashes(self, is_wanted: fn(Int) -> Bool) -> List<Text> {
  List.filled_by(@commits.size, at => at).filter(at => is_wanted(at)).map(at => hash(at))
}

// The commits that users will get, and the requests that they have to be warned of.
fn Repository.news(self) -> List<Text> {
  @hashes(at => (@commits[at].is_work and @is_in_effect(at)) or @breaks(at))
}

// With --parents, a request is one entry while all that it brought in is in effect.
fn Repository.is_folded(self, at: Int) -> Bool {
  @commits[at].has_title
    and @is_in_effect(at)
    and @commits[at].brought_in.all(own => @is_in_effect(own))
}

// The folded request that this is the merge of, or that brought it in.
fn Repository.request_of(self, at: Int) -> Int? {
  List
    .filled_by(@commits.size, merge => merge)
    .find_where(merge => @is_folded(merge) and (merge == at or @commits[merge].brought_in.has(at)))
}

// A folded request's title shows its mark, even if one of its commits is counted for it. A commit
// that repeats the title shares its line.
fn Repository.has_breaking_line(self, at: Int) -> Bool {
  if @is_folded(at) { return @commits[at].mark != :unmarked }
  @breaks(at) and (@request_of(at) is none or @commits[at].message.contains("part"))
}

// She may paste a log, and then more below it.
type Paste =
  | newest_first
  | oldest_first
  | then_the_rest(cut: u8)
  | then_the_whole(cut: u8)
  | then_with_parents

fn Repository.log(self, paste: Paste) -> Text {
  all = List.filled_by(@commits.size, at => {
    ids = ([at] + @commits[at].parents).map(id => hash(id))
    commit(ids.join(" "), @commits[at].message, day: none)
  })

  pieces = match paste {
    :newest_first => all.reversed()
    :oldest_first => all
    :then_with_parents => all.reversed().map(text => "{without_parents(text)}\n") + all.reversed()
    :then_the_rest(cut) => {
      older = Int(cut) % (all.size + 1)
      all[..older].reversed() + all[older..].reversed()
    }
    :then_the_whole(cut) => all[..Int(cut) % (all.size + 1)].reversed() + all.reversed()
  }

  pieces.join("")
}

// The hashes of the messages that the notes stand for.
fn announced(stages: Stages) -> List<Text> {
  stages.distilled.entries
    .flat_map(entry => entry.members)
    .map(at => stages.groups.messages[at].hash)
    .sorted()
}

test "the notes have just the work that ships" (steps: Steps, paste: Paste, host: Host) {
  repository = played(steps, host)
  stages = Stages(repository.log(paste))
  (groups, entries) = (stages.groups, stages.distilled.entries)
  news = repository.news()
  expect announced(stages)
    == repository.hashes(at => news.has(hash(at)) or repository.request_of(at) is not none)

  // Titles and subjects are often used twice, and that joins no request to anything else.
  for merge in 0..repository.commits.size {
    if not repository.is_folded(merge) { continue }
    entry = entries.first_where(it => groups.messages[it.lead].hash == hash(merge))
    expect entry?.members.map(at => groups.messages[at].hash).sorted()
      == repository.hashes(at => repository.request_of(at) == merge)
  }

  expect doubts.find(groups.history, Choices {}).is_empty()
}

test "each breaking change that ships is said once, whatever the filters" (
  steps: Steps,
  paste: Paste,
  host: Host,
) {
  repository = played(steps, host)
  log = repository.log(paste)
  var choices = Choices { muted: "feat, fix, merge, add" }
  for message in history_of(log).messages {
    choices.set_edit(message, Edit { visibility: :hidden })
  }

  Stages { groups, distilled, suggestion } = Stages(log, choices)
  lines = distilled.under(:breaking).flat_map(entry => entry.lines).filter(line => line.is_breaking)
  expect lines.map(line => groups.history.messages[line.at].hash).sorted()
    == repository.hashes(at => repository.has_breaking_line(at))
  expect lines.all(line => line.text.starts_with("Add ") or line.text.starts_with("Part "))

  expect (if suggestion.bump == :major { suggestion.count } else { 0 })
    == repository.hashes(at => repository.breaks(at)).size
}

test "without --parents, no work is lost, and reverted work comes with a warning" (
  steps: Steps,
  host: Host,
) {
  repository = played(steps, host)
  stages = Stages(without_parents(repository.log(:newest_first)))
  (found, news) = (announced(stages), repository.news())
  expect news.all(id => found.has(id))

  // Such a log may not show that a commit speaks for its request, or that none is left.
  marked = repository.hashes(at => {
    commit = repository.commits[at]
    (commit.mark != :unmarked or commit.buries_quote) and repository.is_in_effect(at)
  })

  expect found.all(id => news.has(id) or marked.has(id))
    or doubts.find(stages.groups.history, Choices {})
      .any(doubt => doubt.problems == [:partial_merge])
}
