// Draws any history of requests, and checks that the form of their merges makes no difference.
import ./choices { Choices }
import ./doubts { Doubt }
import ./log_helpers { Host, Prefix, Trunk, revert_at, without_parents }
import ./request_folds
import ./stage_helpers { Stages, no_entries, rows, thanks_rows }
import ./version { Suggestion }

type Drawn = Prefix
  where it is :plain | :feature | :fix | :perf | :docs | :breaking_feat | :tagged | :footer

// There are few topics, so that they're often shared. Some read like the rest of a merge's subject.
table Topic | text: Str {
  tags      | "add tags"
  quotes    | "don't trim 'names'"
  merged    | "merged 'cells' (#2) from develop into rows"
}

data Change { prefix: Drawn, topic: Topic, cites_issue: Bool }

table Description | text: Str {
  absent          | ""
  prose           | "\n\nIt was asked for."
  closing         | "\n\nCloses #1"
  footer          | "\n\nBREAKING CHANGE: Move."
  empty_section   | "\n\n## Breaking changes\n\nNone"
}

type Reference = hash | title | number | topic

type Step =
  | push(Change)
  | request(title: Change, description: Description, commit: Change?, has_more: Bool)
  | release(Change)
  | revert_commit(choice: u8)
  | revert_request(choice: u8, reference: Reference, is_merged: Bool)

type Steps = List<Step> where it.size <= 8

type Format = with_parents | plain | first_parent

data Merged { place: Int, subject: Text, title: Text, topic: Topic }

type Team {
  host: Host,
  format: Format,
  trunk: Trunk = Trunk {},
  commits: List<(Text, Int)> = [],
  requests: List<Merged> = [],
}

fn Change.text(self) -> Text {
  "{@prefix.text}{@topic.text}{if @cites_issue { " (#1)" } else { "" }}"
}

fn number_at(place: Int) -> Int { 100 + place }

// Gives the subject of the merge.
fn Team.merge(edit self, source: Str, body: Str, commits: [Text]) -> Text {
  var branch = @trunk.signed("Bo")
  for message in commits {
    branch = branch.push(message)
    @commits.push((Text(message.cut('\n').0), branch.size()))
  }

  if @format == :first_parent { branch.log = @trunk.log }
  message = @host.merge_message(number_at(branch.size() + 1), body, source: source)
  @trunk = @trunk.merge_as(branch, message)
  message.cut('\n').0
}

fn Team.play(edit self, step: Step) {
  match step {
    :push(change) => @trunk = @trunk.push(change.text())
    :request(change, description, commit, has_more) => {
      title = change.text()
      var commits: List<Text> = ["{(commit else change).text()}{description.text}"]
      if has_more { commits.push("Address review") }
      subject = @merge("patch-1", "{title}{description.text}", commits)
      @requests.push(Merged { place: @trunk.size(), subject, title, topic: change.topic })
    }
    :release(change) => _ = @merge("develop", "Develop", [change.text(), "fix: crash"])
    :revert_commit(choice) => {
      if @commits.is_empty() { return }
      (subject, place) = @commits[Int(choice) % @commits.size]
      @trunk = @trunk.push(revert_at(place, subject: subject))
    }
    :revert_request(choice, reference, is_merged) => {
      if @requests.is_empty() { return }
      target = @requests[Int(choice) % @requests.size]
      by_title = "Revert \"{target.title}\""
      message = match reference {
        :hash => revert_at(target.place, subject: target.subject)
        :title => by_title
        :number => "Revert #{if choice < 128 { 1 } else { number_at(target.place) }}"
        :topic => "Revert {target.topic.text.cut(' ').1 else ""}"
      }

      if is_merged and reference != :hash {
        _ = @merge("revert-1", message, [message])
      } else {
        @trunk = @trunk.push(message)
      }
    }
  }
}

data Shown {
  notes: List<Text>,
  thanks: List<Text>,
  suggestion: Suggestion,
  questions: List<Doubt>,
  asks_for_parents: Bool,
}

fn shown(steps: [Step], host: Host, format: Format) -> Shown {
  var team = Team { host, format }
  for step in steps { team.play(step) }
  log = if format == :plain { without_parents(team.trunk.log) } else { team.trunk.log }
  Stages { groups, suggestion, .. } = Stages(log)
  Shown {
    notes: rows(log),
    thanks: thanks_rows(log),
    suggestion,
    questions: doubts.find(groups.history, Choices {}),
    asks_for_parents: request_folds.would_fold_with_parents(groups.history),
  }
}

// GitLab is left to other tests, since its numbers are written differently.
test "the notes, thanks, bump and questions are the same whichever form the merges have" (
  steps: Steps,
  format: Format,
) {
  expected = shown(steps, :github, format)
  for host in Host.all.filter(host => host is not (:github | :gitlab)) {
    expect shown(steps, host, format) == expected
  }
}

test "a merge isn't a new try at the reverted commit that it's named after" (host: Host) {
  change = "perf: cache pages\n\nCloses #1"
  trunk = Trunk {}.merge(10, change, [change], host: host).push("fix: stale pages (#1)")
  expect rows(trunk.push(revert_at(1, subject: "perf: cache pages")).log) == no_entries
}
