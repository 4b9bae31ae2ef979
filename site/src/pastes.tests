// Plays out a release. The maintainer works on each commit as it comes, in one format of log, and
// at the end pastes the whole log in another. The Markdown is checked against what really ships.
import ./choices { Choices, Edit }
import ./curation
import ./doubts
import ./groups
import ./history
import ./log_helpers { Prefix, commit }
import ./pairing
import ./stage_helpers { Stages, history_of }

type Drawn = Prefix where it is :feature | :fix | :docs
type Issue = Int where 0 <= it <= 2
type Mark = unmarked | bang | footer
type Work = leave | reword | hide | mark_breaking

// How a change is taken away or brought back. A vague revert has to be paired by hand, and what's
// done afresh is a plain commit again.
type Style = nested | quotes_change | vague | afresh

type Step =
  | change(prefix: Drawn, issue: Issue, mark: Mark, work: Work)
  | toggle(choice: u8, style: Style)

type Steps = List<Step> where it.size <= 14
type Format = full | one_line | plain_list | shortlog
data Paste { format: Format, is_oldest_first: Bool }

data Commit { subject: Text, body: Text = "" }

data Change {
  prefix: Drawn,
  issue: Issue,
  mark: Mark,
  work: Work,
  // The commit that last made it, and the last one that was about it.
  made: Int,
  last: Int,
  is_on: Bool = true,
}

data Project {
  commits: List<Commit> = [],
  changes: List<Change> = [],
  choices: Choices = Choices {},
}

fn short_hash(at: Int) -> Text { "{1_000_000 + at}" }

fn Project.log(self, paste: Paste) -> Text {
  var parts = List.filled_by(@commits.size, at => {
    Commit { subject, body } = @commits[at]
    match paste.format {
      :full => commit("{short_hash(at)}abcdef", "{subject}\n\n{body}", day: at + 1)
      :one_line => "{short_hash(at)} {subject}\n"
      :plain_list => "- {subject}\n"
      :shortlog => "      {subject}\n"
    }
  })

  if not paste.is_oldest_first { parts.reverse() }
  (if paste.format == :shortlog { "Ada ({parts.size}):\n" } else { "" }) + parts.join("")
}

fn name(number: Int) -> Text { "work-{number}-done" }

fn Project.add_change(edit self, change: Change, paste: Paste) {
  number = @changes.size
  prefix = change.prefix.text.replace(":", if change.mark == :bang { "!:" } else { ":" })
  issue = if change.issue > 0 { " (#{change.issue})" } else { "" }
  subject = "{prefix}{name(number)}{issue}"
  body = if change.mark == :footer { "BREAKING CHANGE: advice-{number}-given" } else { "" }
  @commits.push(Commit { subject, body })
  @changes.push(change)

  message = history_of(@log(paste), @choices).messages.first_where(it => it.text == subject)
    else panic("the log has the new commit")
  match change.work {
    :leave => {}
    :reword => @choices.reword(message, "My {name(number)}")
    :hide => curation.set_visibility(edit @choices, message, :hidden)
    :mark_breaking => @choices.set_edit(message, Edit { heading: :breaking })
  }
}

// She answers the page's question, as she would in its dialog.
fn Project.pair(edit self, number: Int, paste: Paste) {
  history = history_of(@log(paste), @choices)
  [doubt] = doubts.find(history, @choices).filter(it => it.problems == [:unmatched])
    else panic("just this revert names nothing")
  [change] = pairing.candidates(history, doubt.at, name(number)) else panic("it offers the change")
  pairing.pair(
    edit @choices,
    history.messages[doubt.at],
    pairing.anchor_for(history, doubt.at, change),
  )
}

fn Project.toggle(edit self, number: Int, style: Style, paste: Paste) {
  change = copy @changes[number]
  (at, made, last) = (@commits.size, copy @commits[change.made], copy @commits[change.last])
  is_vague = change.is_on and style == :vague
  is_afresh = not change.is_on and style == :afresh
  (says_last, says_made) = (
    "This reverts commit {short_hash(change.last)}abcdef.",
    "This reverts commit {short_hash(change.made)}abcdef.",
  )

  @commits.push(match style {
    _ if is_vague => Commit { subject: "Revert that thing from day {at}" }
    _ if is_afresh => made
    :quotes_change if change.is_on => Commit {
      subject: "Revert \"{made.subject}\"",
      body: says_made,
    }
    :quotes_change if last.subject.contains(name(number)) => Commit {
      subject: "Reapply \"{made.subject}\"",
      body: says_last,
    }
    else => Commit { subject: "Revert \"{last.subject}\"", body: says_last }
  })

  @changes[number] = Change {
    ..change,
    made: if is_afresh { at } else { change.made },
    last: at,
    is_on: not change.is_on,
  }

  if is_vague { @pair(number, paste) }
}

fn played(steps: [Step], paste: Paste) -> Project {
  var project = Project {}
  for step in steps {
    at = project.commits.size
    match step {
      :change(prefix, issue, mark, work) =>
        project.add_change(Change { prefix, issue, mark, work, made: at, last: at }, paste)
      :toggle(choice, style) => if at > 0 {
        project.toggle(Int(choice) % project.changes.size, style, paste)
      }
    }
  }

  project
}

// Only a full log has footers.
fn Change.is_breaking(self, paste: Paste) -> Bool {
  @mark == :bang or (@mark == :footer and paste.format == :full) or @work == :mark_breaking
}

fn section(markdown: Str, title: Str) -> Text {
  (markdown.cut_text("## {title}\n").1 else "").cut_text("\n## ").0
}

// `repeats` is the number of commits that the log has twice.
fn expect_what_ships(project: Project, log: Str, paste: Paste, mutes_all: Bool, repeats: Int = 0) {
  choices = Choices { ..project.choices, muted: if mutes_all { "feat, fix, docs" } else { "" } }
  stages = Stages(log, choices)
  Stages { groups, distilled, suggestion } = stages
  written = stages.markdown().lower_ascii()

  expect distilled.fates.size == project.commits.size + repeats
  expect distilled.fates.count(fate => fate is :omitted(:repeats(_))) == repeats
  expect not written.contains("revert")

  // The page only has to ask about a log that has no hashes, and two lines that read alike.
  is_unclear = paste.format is :plain_list | :shortlog
    and Set.of(groups.history.messages.map(it => it.signature)).size < project.commits.size
  expect doubts.find(groups.history, choices).all(it => is_unclear and it.problems == [:lookalike])
  for number, change in project.changes {
    words = if change.work == :reword { "my {name(number)}" } else { name(number) }
    is_filtered = mutes_all or change.work == :hide or change.prefix == :docs
    if not change.is_on {
      expect not written.contains("-{number}-")
    } else if change.is_breaking(paste) {
      expect section(written, "breaking changes").count(words) == 1
      expect written.contains("advice-{number}-")
        == (change.mark == :footer and paste.format == :full)
    } else if change.work == :reword {
      expect written.count(words) == 1
    } else if change.issue == 0 {
      expect written.count(words) == if is_filtered { 0 } else { 1 }
    }
  }

  shipped = project.changes.filter(change => change.is_on)
  bump = suggestion.bump
  if shipped.any(change => change.is_breaking(paste)) {
    expect bump == :major
  } else if shipped.any(change => change.prefix == :feature) {
    expect bump == :minor
  } else if shipped.any(change => change.prefix == :fix and change.issue == 0) {
    expect bump == :patch
  } else {
    // A fix for an issue doesn't count if it only followed up a reverted feature.
    expect bump == :nothing or (bump == :patch and shipped.any(change => change.prefix == :fix))
  }
}

test "the Markdown has what ships, in any format of log" (
  steps: Steps,
  early: Paste,
  paste: Paste,
  mutes_all: Bool,
) {
  project = played(steps, early)
  expect_what_ships(project, project.log(paste), paste, mutes_all)
}

// With no hashes, a second copy of a reverted change would read just like a new try at it.
test "so it does if she pastes a full log below a shorter one that has hashes" (
  steps: Steps,
  cut: u8,
  was_full: Bool,
  is_oldest_first: Bool,
) {
  early = Paste { format: if was_full { :full } else { :one_line }, is_oldest_first }
  (project, paste) = (played(steps, early), Paste { format: :full, is_oldest_first })
  shorter = Project { commits: project.commits[..Int(cut) % (project.commits.size + 1)] }
  log = shorter.log(early) + project.log(paste)
  expect_what_ships(project, log, paste, false, repeats: shorter.commits.size)
}

// A shortlog has each author's commits together, and doesn't show how they were interleaved.
fn Project.shortlog(self, is_by_bo: [Bool]) -> Text {
  var by_ada = List<Commit>(), by_bo = List<Commit>()
  for at, made in @commits {
    if is_by_bo.get(at) == true { by_bo.push(made) } else { by_ada.push(made) }
  }

  paste = Paste { format: :shortlog, is_oldest_first: true }
  Project { commits: by_ada }.log(paste)
    + Project { commits: by_bo }.log(paste).replace("Ada", "Bo")
}

fn expect_right_or_asked(project: Project, log: Str) {
  stages = Stages(log, project.choices)
  if not doubts.find(stages.groups.history, project.choices).is_empty() {
    expect project.commits.size > project.changes.size
    return
  }

  written = stages.markdown().lower_ascii()
  for number, change in project.changes {
    if not change.is_on {
      expect not written.contains(name(number))
    } else if change.mark == :bang {
      expect section(written, "breaking changes").contains(name(number))
    }
  }
}

test "if she adds any log to any shorter one, the notes are right or the page asks" (
  steps: Steps,
  cut: u8,
  early: Paste,
  paste: Paste,
  is_above: Bool,
) {
  project = played(steps, early)
  shorter = Project { commits: project.commits[..Int(cut) % (project.commits.size + 1)] }.log(early)
  longer = project.log(paste)
  expect_right_or_asked(project, if is_above { longer + shorter } else { shorter + longer })
}

test "so they are if a shortlog has several authors" (steps: Steps, is_by_bo: List<Bool>) {
  project = played(steps, Paste { format: :plain_list, is_oldest_first: false })
  expect_right_or_asked(project, project.shortlog(is_by_bo))
}
