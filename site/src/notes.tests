import ./choices { Choices, Edit, Visibility }
import ./log_helpers { Prefix, commit, list_of }
import ./reading
import ./stage_helpers { Stages }

fn written(format: Format) -> Text {
  log = list_of([
    "Fix #3 for *.md",
    "feat(tags): add tags (#1)",
    "chore!: rename `labels` (#1, #2)\nBREAKING CHANGE: Use `tags`.",
    "feat: add themes",
    "ci: cache",
  ])
  credits = [
    Credit { name: "Ada", commits: 4, words: "Add themes" },
    Credit { name: "Bo", commits: 1, words: none },
  ]
  write(Stages(log).distilled, "Version 2.0.0", credits, format)
}

test "the notes in Markdown" {
  expect written(:markdown) == """
    # Version 2.0.0

    ## Breaking changes

    - **tags:** Add tags (#1, #2)
      - **Breaking:** Rename `labels`
        - **To upgrade:** Use `tags`.

    ## New features

    - Add themes

    ## Fixes

    - Fix #3 for \\*.md

    ## Thanks

    - Ada, for "Add themes"
    - Bo

    """
}

test "plain text has no markup" {
  text = written(:plain)
  expect text.starts_with(
    "Version 2.0.0\n=============\n\nBreaking changes\n----------------\n\n- tags: Add tags"
  )
  expect text.contains("- Fix #3 for *.md\n")
}

test "notes with no entries say so" {
  nothing = Stages("ci: cache").distilled
  expect write(nothing, "Notes", [], :markdown) == "# Notes\n\nThere are no changes to announce.\n"
}

type Small = Int where 0 <= it <= 3
type Drawn = Prefix where it is :feature | :fix | :docs | :chore
type Step = change(prefix: Drawn, issue: Small, is_breaking: Bool, is_hidden: Bool) | revert(u8)

// A slow and plain account of the first rule. `targets` has what each commit reverts.
fn is_in_effect(targets: [Int?], at: Int) -> Bool {
  for later in at + 1..targets.size {
    if targets[later] == at and is_in_effect(targets, later) { return false }
  }

  true
}

// This goes from the pasted text to the copied text, so it covers what the proofs leave out.
test "the rules hold of the finished notes, for any history" (
  steps: List<Step>,
  is_reversed: Bool,
) {
  var commits = List<Text>(), subjects = List<Text>(), targets = List<Int?>()
  var choices = Choices { muted: "feat, fix, docs, chore" }
  for at, step in steps[..min(steps.size, 25)] {
    var subject = "Start", body = "", target: Int? = none
    match step {
      :change(prefix, issue, is_breaking, _) => {
        subject = "{prefix.text}work-{at}-done{if issue > 0 { " (#{issue})" } else { "" }}"
        if is_breaking { body = "BREAKING CHANGE: advice-{at}-given" }
      }
      :revert(choice) => if at > 0 {
        reverted = Int(choice) % at
        (subject, target) = ("Revert \"{subjects[reverted]}\"", some(reverted))
        body = "This reverts commit {1_000_000 + reverted}."
      }
    }

    text = commit("{1_000_000 + at}", "{subject}\n\n{body}", day: at + 1)
    if step is :change(_, _, _, is_hidden) {
      visibility = if is_hidden { Visibility.hidden } else { Visibility.automatic }
      wording = if at % 2 == 0 { "My work-{at}-done" } else { "" }
      choices.set_edit(reading.read(text)[0], Edit { wording, visibility })
    }

    commits.push(text)
    subjects.push(subject)
    targets.push(target)
  }

  if not is_reversed { commits.reverse() }
  stages = Stages(commits.join(""), choices)
  written = stages.markdown().lower_ascii()
  expect stages.distilled.fates.size == commits.size
  for at in 0..commits.size {
    :change(_, _, is_breaking, is_hidden) = steps[at] else continue
    if not is_in_effect(targets, at) {
      expect not written.contains("-{at}-")
    } else if is_breaking {
      expect written.contains("work-{at}-done") and written.contains("advice-{at}-given")
    } else if at % 2 == 0 and not is_hidden {
      expect written.contains("my work-{at}-done")
    }
  }
}
