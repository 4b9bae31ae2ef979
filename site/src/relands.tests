// Gerrit quotes the whole message of the commit that it reverts.
import test_tabs

import ./log_helpers { Trunk, revert_at }
import ./page_helpers { bump, open_with, questions, replace_log, sentences, under }
import ./stage_helpers { rows }

const export = "feat!: add export"

fn quoting(message: Str, original: Str) -> Text {
  quote = original.lines().map(line => "> {line}").join("\n")
  "{message}\n\nOriginal change's description:\n{quote}"
}

test "a reland that quotes the revert brings the change back" with test_tabs {
  (revert, subject) = (revert_at(1, subject: export), "Reland \"{export}\"")
  reland = quoting("{subject}\n\nThis reverts commit 1000002.", revert)
  trunk = Trunk {}.push(export).push(revert).push(reland)
  tab = open_with(trunk.log)
  expect under(tab, "breaking") == ["Add export"] and sentences(tab).size == 1
  expect bump(tab) == "Major for 1 breaking change" and questions(tab).is_empty()

  replace_log(tab, trunk.push(quoting(revert_at(3, subject: subject), reland)).log)
  expect sentences(tab).is_empty() and questions(tab).is_empty()
}

test "a quoted footer or revert counts for nothing" with test_tabs {
  quote = "> BREAKING CHANGE: Rename app.ini.\n> This reverts merge request !20\n"
    + "> This reverts commit 1000001."
  tab = open_with(Trunk {}.push("feat: add export").push("fix: crash on save\n\n{quote}").log)
  expect under(tab, "features") == ["Add export"] and under(tab, "fixes") == ["Crash on save"]
  expect bump(tab).starts_with("Minor") and questions(tab).is_empty()
}

// A step makes a change, or reverts any earlier commit. It may also quote any earlier message.
data Step { reverts: u8?, quotes: u8?, is_breaking: Bool }
type Steps = List<Step> where it.size <= 7

test "quoting other messages changes nothing in the notes" (steps: Steps) {
  var plain = Trunk {}.push(export), quoted = Trunk {}.push(export)
  var written: List<Text> = [export]
  for at, step in steps {
    var message = "{if step.is_breaking { "feat!" } else { "fix" }}: part {at}"
    if step.reverts is some(choice) {
      target = Int(choice) % written.size
      message = revert_at(target + 1, subject: written[target].cut('\n').0)
    }

    plain = plain.push(message)
    if step.quotes is some(choice) {
      message = quoting(message, written[Int(choice) % written.size])
    }

    quoted = quoted.push(message)
    written.push(message)
  }

  expect rows(quoted.log) == rows(plain.log)
}
