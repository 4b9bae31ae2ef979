import ./choices { Edit }
import ./kinds
import ./log_helpers { Host, Trunk, commit, revert_at, team_log, without_parents }
import ./notes { Format }
import ./stage_helpers { history_of, thanks_rows, with_edit, with_fold }

test "each person is thanked once, with co-authors and without robots" {
  fifth = commit(
    "5555555",
    "Add tags\n\nCo-authored-by: Émile <e@example.com>\nCo-authored-by: Zoe <z@example.com>",
    author: "Zoe <z@example.com>",
  )
  log = fifth
    + fifth
    + commit("4444444", "Bump vite", author: "dependabot[bot] <bot@example.com>")
    + commit("3333333", "Fix it", author: "ada okafor <work@example.com>")
    + commit("2222222", "docs: guide", author: "ada-o <ADA@example.com>")
    + commit("1111111", "Start", author: "Ada Okafor <ada@example.com>")
  people = contributors(history_of(log))
  expect people.map(person => (person.name, person.messages.size))
    == [("Ada Okafor", 3), ("Émile", 1), ("Zoe", 1)]
  expect thanks_rows(log)
    == [`- Ada Okafor, for "Fix it"`, `- Émile, for "Add tags"`, `- Zoe, for "Add tags"`]
}

expect thanks_rows("Add tags").is_empty()

test "two people whose commits read the same are both thanked" {
  log = each(
    "Ada (1):\n      Fix typo\n\nBo (1):\n      Fix typo",
    "Fix typo (@Ada)\nFix typo (@Bo)",
  )
  expect thanks_rows(log).map(row => row.replace("@", ""))
    == [`- Ada, for "Fix typo"`, `- Bo, for "Fix typo"`]
}

test "each is thanked for their first entry in the notes, or else their latest chore" (
  format: Format,
) {
  log = team_log().log
  expect thanks_rows(log, format: format)
    == [`- Ada, for "Add export"`, `- Bo, for "Speed up start"`, `- Cy, for "Rewrite the guide"`]
  expect thanks_rows(log, choices: Choices { shown_chores: [:docs] }, format: format)[2]
    == `- Cy, for "Fix links"`
  expect thanks_rows(log, choices: Choices { muted: "export, guide" }, format: format)
    == [`- Ada, for "Add import"`, `- Bo, for "Speed up start"`, `- Cy, for "Fix links"`]
}

test "a request's commits earn thanks for it, and its merge earns none" (
  host: Host,
  format: Format,
) {
  branch = Trunk {}.push("Add a theme picker").signed("Bo").push("Address review")
  log = Trunk {}.signed("Di").merge_branch(branch, 10, "Dark mode", host: host).log
  expect thanks_rows(log, format: format)
    == [`- Ada, for "Dark mode"`, `- Bo, for "Dark mode"`, "- Di"]
  expect thanks_rows(without_parents(log), format: format)
    == [`- Ada, for "Add a theme picker"`, `- Bo, for "Address review"`, "- Di"]
}

test "nor does any other merge, even if it has an entry" {
  message = each(
    "Merge branch 'main' into export",
    "feat: the export branch",
    Host.github.merge_message(30, "feat!: version 3", source: "develop"),
    Host.gitlab.merge_message(10, "docs: export\n\nCo-authored-by: Di <di@example.com>"),
  )
  log = Trunk {}.signed("Di").merge_as(Trunk {}.push("feat: add export"), message).log
  choices = Choices { shown_chores: each(List<kinds.Kind>(), [:merges]) }
  expect thanks_rows(each(log, without_parents(log)), choices: choices)
    == [`- Ada, for "Add export"`, "- Di"]
}

test "a merge is known by its parents, or else by its subject" {
  title_only = Trunk {}.merge(10, "Dark mode", [])
  expect thanks_rows(title_only.log) == ["- Ada"]
  expect thanks_rows("Ada (1):\n      Merge pull request #10 from ada/dark") == ["- Ada"]
  expect thanks_rows(commit("1111111", Host.github.merge_message(10, "Dark mode"))) == ["- Ada"]

  squashed = Trunk {}.push(Host.bitbucket.merge_message(10, "Dark mode"))
  expect thanks_rows(squashed.log) == [`- Ada, for "Dark mode"`]
  expect thanks_rows(Trunk {}.push("Merge tag clouds").log) == [`- Ada, for "Merge tag clouds"`]
}

test "a co-author is thanked for the commit, and a robot isn't" (format: Format) {
  trunk = Trunk {}.push("feat: add export\n\nCo-authored-by: Bo <bo@example.com>")
    .signed("dependabot[bot]")
    .push("chore(deps): bump zlib")
  expect thanks_rows(trunk.log, format: format)
    == [`- Ada, for "Add export"`, `- Bo, for "Add export"`]
  expect thanks_rows(trunk.signed("Bo").push("fix!: reject empty names").log, format: format)
    == [`- Ada, for "Add export"`, `- Bo, for "Reject empty names"`]
}

test "the words keep their scope, and only Markdown escapes them" {
  log = Trunk {}.push("feat(api): allow * in names").log
  expect thanks_rows(log, format: :plain) == [`- Ada, for "api: Allow * in names"`]
  expect thanks_rows(log) == [`- Ada, for "api: Allow \* in names"`]
  expect thanks_rows(Trunk {}.signed("O`Neil_").push("docs(api): explain `a_b` (#3)").log)
    == ["- O\\`Neil\\_, for \"api: Explain `a_b`\""]
}

test "reverted work is never named, and nor are its revert and its follow-ups" {
  trunk = Trunk {}
    .push("ci: cache")
    .push("feat: sync (#1)")
    .signed("Bo")
    .push(each("fix: sync stalls (#1)", "docs: sync (#1)", "fixup! feat: sync"))
    .signed("Cy")
    .push(`Revert "feat: sync (#1)"`)
  expect thanks_rows(trunk.log) == [`- Ada, for "Cache"`, "- Bo", "- Cy"]
  expect thanks_rows(trunk.signed("Di").push(revert_at(4)).log)
    == [`- Ada, for "Sync"`, `- Bo, for "Sync"`, "- Cy", "- Di"]
  expect thanks_rows(Trunk {}.push("docs: faq").push("docs: guide").push(revert_at(2)).log)
    == [`- Ada, for "Faq"`]
}

test "nor is a follow-up that she folded into a chore" {
  log = Trunk {}
    .push("feat: sync (#1)")
    .push("docs: sync (#1)")
    .push(revert_at(1))
    .signed("Bo")
    .push("docs: faq").log
  shown =
    with_edit(Choices { shown_chores: [:docs] }, "docs: sync (#1)", Edit { visibility: :shown })
  folded = with_fold(shown, log, "docs: sync (#1)", "docs: faq")
  expect thanks_rows(log, choices: folded) == [`- Ada, for "Faq"`, `- Bo, for "Faq"`]
  expect thanks_rows(log, choices: Choices { ..folded, shown_chores: [] })
    == ["- Ada", `- Bo, for "Faq"`]
}

test "a chore in a group has its own words, unless she hid or muted it or its lead" {
  log = Trunk {}.push("docs: guide (#5)").signed("Bo").push("docs: index (#5)").log
  expect thanks_rows(log) == [`- Ada, for "Guide"`, `- Bo, for "Index"`]
  for (word, expected) in [("index", `- Ada, for "Guide"`), ("guide", "- Ada")] {
    hidden = with_edit(Choices {}, "docs: {word} (#5)", Edit { visibility: :hidden })
    expect thanks_rows(log, choices: hidden) == [expected, "- Bo"]
    expect thanks_rows(log, choices: Choices { muted: word }) == [expected, "- Bo"]
  }
}

test "the latest chore goes by the dates, however the log was pasted" {
  words: List<Text> = ["links", "faq", "index", "guide"]
  commits = List.filled_by(4, at => commit("100000{at}", "docs: {words[at]}", day: at + 1))
  order = each([3, 2, 1, 0], [0, 1, 2, 3], [1, 0, 3, 2], [2, 3, 0, 1])
  expect thanks_rows(order.map(at => commits[at]).join("")) == [`- Ada, for "Guide"`]
}

test "with no dates, it's the last in a shortlog, and the first in a list" {
  log = each(
    "Cy (2):\n      docs: fix links\n      docs: rewrite the guide",
    "docs: rewrite the guide (@Cy)\ndocs: fix links (@Cy)",
  )
  expect thanks_rows(log).map(row => row.replace("@", "")) == [`- Cy, for "Rewrite the guide"`]
}
