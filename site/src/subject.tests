test "a conventional subject is taken apart" {
  subject = read("feat(Editor)!: add a slash menu. (#12)")
  expect (subject.title, subject.scope, subject.label)
    == ("Add a slash menu", "Editor", "feat(editor)")
  expect subject.kind == :feature and subject.is_breaking and subject.issues == ["#12"]
  expect subject.words == ["add", "slash", "menu"]
}

test "other prefixes name an area, and the verb gives the kind" {
  for line in [
    "sync: fix a stall",
    "[sync] Fix a stall",
    "SHOP-1: sync: fix a stall",
    "🐛 sync: fix a stall",
  ] {
    subject = read(line)
    expect (subject.title, subject.scope, subject.kind) == ("Fix a stall", "sync", :fix)
  }
}

expect read("feat: iOS widgets").title == "iOS widgets"

expect read("Open links such as https://example.com").title
  == "Open links such as https://example.com"

expect read("").title == "(no subject)"

test "chores are told from changes that users would notice" {
  cases: List<(Text, Kind)> = [
    ("Fix flaky test", :tests),
    ("Add tests for export", :tests),
    ("Update README.md", :docs),
    ("Fix a typo", :housekeeping),
    ("Release v1.2.0", :housekeeping),
    ("Merge branch 'main' into tags", :merges),
    ("Bump vite from 5 to 6", :dependencies),
    ("fix(deps): update vite", :dependencies),
    ("fix(ci): cache packages", :build),
    ("Remove unused imports", :refactoring),
    ("chore(deps): bump tar for CVE-2026-1234", :security),
    ("Add export to Google Docs", :feature),
    ("Merge duplicate contacts", :other),
    ("Release the lock on exit", :other),
    ("Drop the old importer", :removal),
  ]
  for (line, kind) in cases { expect (line, read(line).kind) == (line, kind) }
}

test "each way of marking a breaking change is seen" {
  marked: List<Text> = [
    "chore!: drop Node 18", "build(node)!: drop Node 18", "BREAKING: drop Node 18",
    "BREAKING CHANGE: drop Node 18", "[breaking] Drop Node 18", "💥 Drop Node 18",
    ":boom: Drop Node 18", "[SHOP-1] chore!: drop Node 18",
  ]
  for line in marked {
    expect (read(line).is_breaking, read(line).title) == (true, "Drop Node 18")
  }

  expect read("Drop Node 18 (breaking)").is_breaking
  expect not read("Keep NON-BREAKING spaces when breaking lines!").is_breaking
  expect not read("Allow non-breaking: spaces").is_breaking
}

test "reverts are unwrapped down to the change that they're about" {
  cases: List<(Text, Int)> = [
    (`Revert "feat: add tags (#12)" (#15)`, 1),
    (`Revert “Add tags”`, 1),
    (`revert: feat: add tags`, 1),
    (`chore: revert "feat: add tags"`, 1),
    (`[SHOP-1] Revert "Add tags"`, 1),
    (`SHOP-1 Revert "Add tags"`, 1),
    (`Back out "Add tags"`, 1),
    (`Revert add tags`, 1),
    (`Revert "Revert "Add tags""`, 2),
    (`Revert the revert of add tags`, 2),
    (`Reapply "Add tags"`, 2),
    (`Revert "Reapply "Add tags""`, 3),
  ]
  for (line, depth) in cases {
    expect (line, read(line).depth, read(line).title) == (line, depth, "Add tags")
  }
}

test "a change that only talks of reverting isn't a revert" {
  for line in [
    "feat: revert button for drafts",
    "fix: revert to defaults on error",
    "Undo for moves",
    "Reapply filters on load",
  ] {
    expect read(line).depth == 0
  }
}

test "a fixup keeps the words of what it mends" {
  subject = read("fixup! fixup! feat: add tags")
  expect subject.is_fixup and subject.words == read("feat: add tags").words
}

test "any line has a title" (line: Text) { expect not read(line).title.is_blank() }
expect read("Add the plan A").words == ["add", "plan", "a"]
