import ./helpers { commit }

test "each person is thanked once, with co-authors and without robots" {
  fifth = commit(
    "5555555",
    "Add tags\n\nCo-authored-by: Émile <e@example.com>\nCo-authored-by: Zoe <z@example.com>",
    author: "Zoe <z@example.com>",
  )
  log = fifth
    + fifth
    + commit("4444444", "Bump vite", author: "dependabot[bot] <bot@example.com>")
    + commit("3333333", "Fix it", author: "ada okafor <work@example.com>")
    + commit("2222222", "docs: guide", author: "ada-o <ADA@example.com>")
    + commit("1111111", "Start", author: "Ada Okafor <ada@example.com>")
  people = contributors(History(messages.read(log)))
  expect people.map(person => (person.name, person.messages))
    == [("Ada Okafor", 3), ("Émile", 1), ("Zoe", 1)]
  expect sentence(people) == "Thanks to Ada Okafor, Émile and Zoe."
  expect sentence(people[..1]) == "Thanks to Ada Okafor."
}

expect sentence(contributors(History(messages.read("Add tags")))) == ""

test "two people whose commits read the same are both thanked" {
  log = each(
    "Ada (1):\n      Fix typo\n\nBo (1):\n      Fix typo",
    "Fix typo (@Ada)\nFix typo (@Bo)",
  )
  expect sentence(contributors(History(messages.read(log)))).replace("@", "")
    == "Thanks to Ada and Bo."
}
