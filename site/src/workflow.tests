// Plays out a team's work with pull requests, and checks the notes against what really happened.
import ./choices { Choices }
import ./doubts
import ./groups { Groups }
import ./helpers { undated, without_parents }
import ./history { History }
import ./messages
import ./release

// There are few topics, so that titles are often used twice.
type Topic = tags | themes | sync
type Few = Int where 1 <= it <= 3

type Step =
  | push
  | merge(topic: Topic, commits: Few, repeats_title: Bool)
  // GitHub's Revert button, on the last thing that was done about a topic. That may be a revert.
  | revert_topic(topic: Topic, is_merged: Bool)
  | revert_commit(choice: u8)

type Steps = List<Step> where it.size <= 12

data Commit {
  parents: List<Int>,
  message: Text,
  // This is false for merges and reverts.
  is_work: Bool = false,
  undoes: List<Int> = [],
  brought_in: List<Int> = [],
}

// The commit -1 is the last release, which isn't in the log.
data Repository {
  commits: List<Commit> = [],
  head: Int = -1,
  // The last commit or merge about each topic, and its title.
  last: Map<Topic, (Int, Text)> = Map(),
}

fn hash(at: Int) -> Text { "{1_000_001 + at}" }

fn Repository.add(edit self, commit: Commit) -> Int {
  @commits.push(commit)
  @commits.size - 1
}

fn Repository.merge(edit self, title: Str, branch: [Int]) {
  @head = @add(Commit {
    parents: [@head, branch[branch.size - 1]],
    message: "Merge pull request #{@commits.size} from ada/branch\n\n{title}",
    brought_in: branch,
  })
}

fn Repository.play(edit self, step: Step) {
  match step {
    :push => {
      @head = @add(Commit { parents: [@head], message: "fix: bug {@commits.size}", is_work: true })
    }
    :merge(topic, size, repeats_title) => {
      title = "feat: add {topic.name}"
      var branch = List<Int>()
      for index in 0..size {
        message = if repeats_title and index == 0 { title } else { "feat: part {@commits.size}" }
        branch.push(@add(Commit { parents: [branch.last() else @head], message, is_work: true }))
      }

      @merge(title, branch)
      @last[topic] = (@head, title)
    }
    :revert_topic(topic, is_merged) => {
      (target, quoted) = @last.get(topic) else return
      title = "Revert \"{quoted}\""
      undoes = [target] + @commits[target].brought_in
      revert = @add(Commit { parents: [@head], message: title, undoes })
      if is_merged { @merge(title, [revert]) } else { @head = revert }
      @last[topic] = (@head, title)
    }
    :revert_commit(choice) => {
      work = List.filled_by(@commits.size, at => at).filter(at => @commits[at].is_work)
      if work.is_empty() { return }
      target = work[Int(choice) % work.size]
      subject = "Revert \"{@commits[target].message}\""
      message = "{subject}\n\nThis reverts commit {hash(target)}."
      @head = @add(Commit { parents: [@head], message, undoes: [target] })

      // If two reverts read alike, it's the later one that a title can name.
      for topic in Topic.all {
        is_off = (@last.get(topic) else continue).1.count("Revert") % 2 == 1
        if is_off and subject.contains(topic.name) { @last[topic] = (@head, subject) }
      }
    }
  }
}

fn played(steps: [Step]) -> Repository {
  var repository = Repository {}
  for step in steps { repository.play(step) }
  repository
}

fn Repository.is_in_effect(self, at: Int) -> Bool {
  for later in at + 1..@commits.size {
    if @commits[later].undoes.has(at) and @is_in_effect(later) { return false }
  }

  true
}

// The hashes of the commits that users will get.
fn Repository.shipped(self) -> List<Text> {
  List
    .filled_by(@commits.size, at => at)
    .filter(at => @commits[at].is_work and @is_in_effect(at))
    .map(at => hash(at))
}

// She may paste an older log first, and below it the rest or the whole.
type Paste = newest_first | oldest_first | then_the_rest(cut: u8) | then_the_whole(cut: u8)

fn Repository.log(self, paste: Paste) -> Text {
  all = List.filled_by(@commits.size, at => {
    ids = ([at] + @commits[at].parents).map(id => hash(id))
    undated(ids.join(" "), @commits[at].message)
  })

  pieces = match paste {
    :newest_first => all.reversed()
    :oldest_first => all
    :then_the_rest(cut) => {
      older = Int(cut) % (all.size + 1)
      all[..older].reversed() + all[older..].reversed()
    }
    :then_the_whole(cut) => all[..Int(cut) % (all.size + 1)].reversed() + all.reversed()
  }

  pieces.join("")
}

// The hashes of the messages that the notes stand for.
fn announced(groups: Groups, choices: Choices) -> List<Text> {
  release.distill(groups, choices).entries
    .flat_map(entry => entry.members)
    .map(at => groups.history.messages[at].hash)
    .sorted()
}

test "the notes have just the work that ships" (steps: Steps, paste: Paste) {
  repository = played(steps)
  groups = Groups(History(messages.read(repository.log(paste))))
  expect announced(groups, Choices {}) == repository.shipped()
  expect doubts.find(groups.history, Choices {}).is_empty()
}

test "without --parents, no work is lost, and reverted work comes with a warning" (steps: Steps) {
  repository = played(steps)
  groups = Groups(History(messages.read(without_parents(repository.log(:newest_first)))))
  (found, shipped) = (announced(groups, Choices {}), repository.shipped())
  expect shipped.all(id => found.has(id))
  expect found == shipped
    or doubts.find(groups.history, Choices {}).any(doubt => doubt.problem == :partial_merge)
}
