import ./log_helpers { commit }
import ./reading

fn message(log: Str) -> Message { reading.read(log)[0] }

test "an edit finds its message after a change of format or a rebase, and finds no other" {
  var choices = Choices {}
  choices.set_edit(message("1111111 feat: add tags (#1)"), Edit { wording: "Tags!" })

  same: List<Text> = [
    commit("1111111abcdef", "feat: add tags (#1)\n\nCloses #7"),
    "9999999 feat: add tags (#1)",
    "- feat: Add tags. (#1)",
  ]
  for log in same { expect choices.edit_for(message(log)).wording == "Tags!" }
  for log in ["feat: add tags (#2)", "docs: add tags (#1)", `Revert "feat: add tags (#1)"`] {
    expect choices.edit_for(message(log)) == Edit {}
  }
}

test "a commit keeps its own edit, and after a rebase the newest wins" {
  var choices = Choices {}
  choices.set_edit(message("1111111 Add tags"), Edit { wording: "First" })
  choices.set_edit(message("2222222 Add tags"), Edit { wording: "Second" })
  expect choices.edit_for(message("1111111 Add tags")).wording == "First"
  expect choices.edit_for(message("3333333 Add tags")).wording == "Second"
}

test "her advice outlasts a rebase, but doesn't replace another commit's footer" {
  var choices = Choices {}
  choices.advise(message(commit("1111111", "Update\n\nBREAKING CHANGE: Node 20.")), "Mine")
  for (footer, advice) in [("Node 20.", "Mine"), ("Postgres 16.", "")] {
    expect choices.edit_for(
      message(commit("2222222", "Update\n\nBREAKING CHANGE: {footer}"))
    ).advice == advice
  }
}

expect typed_over("Add tags", " Tags,\n at last ") == "Tags, at last"
expect typed_over("Add tags", "Add  tags") == "" and typed_over("Add tags", "\u{a0}\u{200b}") == ""

test "muted phrases match whole words, in any case" {
  choices = Choices { muted: "api, Beta flag,, ?" }
  expect choices.muted_in(message("fix(API): retry")) == "api"
  expect choices.muted_in(message("Add a beta-flag")) == "Beta flag"
  expect choices.muted_in(message("Rapid capital")) is none
}

test "an edit that was made on a plain list finds its message in a full log" {
  var choices = Choices {}
  choices.set_edit(message("Add tags"), Edit { wording: "Tags!" })
  expect choices.edit_for(message(commit("1111111", "Add tags\n\nCloses #7"))).wording == "Tags!"
  expect choices.edit_for(message("Add tags (#7)")) == Edit {}
}
