// Draws a team's work and her edits, and checks the exported thanks against a plain model.
import ./choices { Choices }
import ./curation
import ./kinds { Heading, Kind }
import ./log_helpers { Prefix, Trunk, revert_at, without_parents }
import ./notes { Format }
import ./stage_helpers { Stages, thanks_rows }

type Name = ada | bo | cy | di
type Drawn = Prefix where it is :feature | :fix | :docs | :ci | :chore
type Issue = Int where 1 <= it <= 2

data Work { author: Name, helper: Name?, prefix: Drawn, issue: Issue? }

type Step =
  | push(Work)
  | request(merger: Name, prefix: Drawn?, first: Work, second: Work)
  | revert(author: Name, choice: u8)

type Steps = List<Step> where it.size <= 8

type Act = hide(u8) | mute(u8) | reword(u8) | move(u8, Heading) | fold(u8, u8) | split(u8)
type Acts = List<Act> where it.size <= 4

type Role = work | merge | revert(target: Int)
data Commit { people: List<Name>, role: Role }

// Each commit's words have its position, so no two read alike.
data Team { trunk: Trunk = Trunk {}, commits: List<Commit> = [] }

fn Team.push(edit self, work: Work) {
  var message = "{work.prefix.text}work {@commits.size} done", people: List<Name> = [work.author]
  if work.issue is some(issue) { message.add(" (#{issue})") }
  if work.helper is some(helper) {
    message.add("\n\nCo-authored-by: {helper.name} <{helper.name}@example.com>")
    people.push(helper)
  }

  @trunk = @trunk.signed(work.author.name).push(message)
  @commits.push(Commit { people, role: :work })
}

fn Team.play(edit self, step: Step) {
  match step {
    :push(work) => @push(work)
    :request(merger, prefix, first, second) => {
      start = @trunk.signed(merger.name)
      @push(first)
      @push(second)
      label = prefix?.text else ""
      @trunk = start.merge_branch(@trunk, 100 + @commits.size, "{label}work {@commits.size} done")
      @commits.push(Commit { people: [merger], role: :merge })
    }
    :revert(author, choice) => {
      if @commits.is_empty() { return }
      target = Int(choice) % @commits.size
      @trunk = @trunk.signed(author.name).push(revert_at(target + 1))
      @commits.push(Commit { people: [author], role: :revert(target) })
    }
  }
}

fn Team.is_reverted(self, at: Int) -> Bool {
  for later in at + 1..@commits.size {
    if @commits[later].role == :revert(at) and not @is_reverted(later) { return true }
  }

  false
}

// She works with the chores shown, so that she can hide and fold those too.
fn choices_after(acts: [Act], log: Str) -> Choices {
  var choices = Choices { shown_chores: Kind.all }
  for act in acts {
    Stages { groups, distilled, .. } = Stages(log, choices)
    (messages, entries) = (groups.messages, distilled.entries)
    if entries.is_empty() { break }
    match act {
      :hide(one) => curation.hide(edit choices, messages, entries[Int(one) % entries.size])
      :mute(one) => choices.muted.add("work {Int(one) % messages.size} done,")
      :reword(one) => choices.reword(messages[entries[Int(one) % entries.size].lead], "Mine {one}")
      :move(one, heading) =>
        curation.move(edit choices, groups, entries[Int(one) % entries.size], heading)
      :fold(one, other) => {
        (entry, into) = (entries[Int(one) % entries.size], entries[Int(other) % entries.size])
        if entry != into { curation.fold(edit choices, groups, entry, into.lead) }
      }
      :split(one) => {
        members = entries.flat_map(entry => entry.members)
        curation.split(edit choices, groups, members[Int(one) % members.size])
      }
    }
  }

  choices
}

// The first words of each entry and the commits that it has, from the top of the notes down.
fn entries_of(log: Str, choices: Choices) -> List<(Text, List<Int>)> {
  Stages { groups, distilled, .. } = Stages(log, choices)
  Heading.all
    .flat_map(heading => distilled.under(heading))
    .map(
      entry => (
        entry.lines[0].text,
        entry.members.map(
          at => (groups.messages[at].hash.to_int() else panic("a number")) - 1_000_001
        ),
      )
    )
}

// A chore will do if showing every chore would put it in an entry, and she hasn't muted it.
fn Team.expected_row(self, name: Name, log: Str, choices: Choices) -> Text {
  own = List
    .filled_by(@commits.size, at => at)
    .filter(at => @commits[at].role != :merge and @commits[at].people.has(name))
  for (words, commits) in entries_of(log, choices) {
    if commits.any(at => own.has(at)) { return "- {name.name}, for \"{words}\"" }
  }

  with_chores = entries_of(log, Choices { ..choices, shown_chores: Kind.all })
  for at in own.reversed() {
    if choices.muted.contains("work {at} done") { continue }
    if with_chores.any(((_, commits)) => commits.has(at)) {
      return "- {name.name}, for \"Work {at} done\""
    }
  }

  "- {name.name}"
}

test "everyone has one line, for the right work and never for what's reverted" (
  steps: Steps,
  acts: Acts,
  shows_docs: Bool,
  has_parents: Bool,
  format: Format,
) {
  var team = Team {}
  for step in steps { team.play(step) }
  log = if has_parents { copy team.trunk.log } else { without_parents(team.trunk.log) }
  choices = Choices {
    ..choices_after(acts, log),
    shown_chores: if shows_docs { [:docs] } else { [] },
  }

  rows = thanks_rows(log, choices: choices, format: format)
  names = Name.all.filter(name => team.commits.any(commit => commit.people.has(name)))
  expect rows == names.map(name => team.expected_row(name, log, choices))
  for at in 0..team.commits.size {
    if team.is_reverted(at) {
      expect not rows.join("\n").lower_ascii().contains("work {at} done")
    }
  }
}
