import ./log_helpers { commit }

fn only(message: Str) -> Message { read(commit("1111111", message))[0] }

test "a body gives issues, co-authors and advice" {
  message = only(
    "feat: add tags (#14)\n\nUnlike #3, it's fast.\n\nBREAKING CHANGE: labels are\ngone.\nCloses #12\nCo-authored-by: Bo <BO@example.com>"
  )
  expect message.issues == ["#14", "#12"]
  expect message.is_breaking and message.advice == "labels are gone."
  expect message.people == [
    Person { name: "Ada", email: "ada@example.com" },
    Person { name: "Bo", email: "bo@example.com" },
  ]
}

expect only("chore: tidy\n\nBREAKING CHANGE:\n\nRename it.\n\nMore prose.").advice == "Rename it."
expect only("chore: tidy\n\nBREAKING-CHANGE:").is_breaking
expect only("chore: tidy\n\n## BREAKING CHANGES\n\nRename it.").advice == "Rename it."
expect only("Tidy (#4)\n\n* ci: cache\n\n* fix(api)!: drop v1\n\n* docs: guide").advice == "drop v1"
expect not only("chore: tidy\n\nBreaking changes: none").is_breaking
expect not only("Tidy (#4)\n\n* revert: feat!: drop v1").is_breaking

test "a revert names just the commits that it reverts" {
  expect only(
    "Back out\n\nThis reverts commit 2222222, reversing\nchanges made to 3333333."
  ).reverted_hashes == ["2222222"]
  expect only(
    "Back out\n\nThis reverts commits 2222222 and\n3333333.\n\n4444444 stays."
  ).reverted_hashes == ["2222222", "3333333"]
  expect only("Revert 2222222").reverted_hashes == ["2222222"]
  expect only("Back out\n\nThis partly reverts commit 2222222.").reverted_hashes.is_empty()
}

expect only(`Stop a crash` + "\n\nFixes: 2222222 (\"Add tags\")").mended_hashes == ["2222222"]

test "a revert is a removal, unless it reverts a chore" {
  expect (only(`Revert "feat: add tags"`).kind(), only(`Revert "feat: add tags"`).title())
    == (:removal, "Reverted: Add tags")
  expect only(`Revert "ci: cache"`).kind() == :build
  expect only(`Reapply "feat: add tags"`).kind() == :feature
}

test "a pull request's merge takes its title only if its commits aren't in the log" {
  merge = commit("1111111 2222222 3333333", "Merge pull request #9 from bo/tags\n\nfeat: add tags")
  expect read(merge)[0].text == "feat: add tags (#9)"
  expect read(merge + commit("3333333", "Add tags"))[0].kind() == :merges
}

test "a commit that was pasted twice is read from its fuller copy" {
  log = "1111111 chore: tidy\n" + commit("1111111aaa", "chore: tidy\n\nBREAKING CHANGE: it moved")
  expect read(log).map(message => (message.line, message.is_breaking)) == [(1, true), (2, true)]
}

test "any body can be read" (body: Text) { expect only("Add tags\n\n{body}").title() == "Add tags" }

// A person may open a subject much as git opens a line of its own.
table Opening | text: Str {
  verb        | "Fix"
  prefix      | "feat(ui): add"
  merge_side  | "Changes made to"
  stat        | "SHOP-12 | 404"
  binary_stat | "Icons | Bin"
  stat_total  | "3 files changed, and"
  header      | "Author: show"
  commit      | "commit the"
  ticket      | "8301234: drop"
  footer      | "BREAKING CHANGE: drop"
}

type Layout = plain | bullets | one_line | one_line_with_stat | shortlog

const stat = " a.ts | 2 +-\n b.png | Bin 0 -> 9 bytes\n c.ts | 0\n 3 files changed, 1 insertion(+)"

test "each subject in a list is one message, in its own words" (
  openings: List<Opening>,
  layout: Layout,
) {
  var log = if layout == :shortlog { "Ada ({openings.size}):\n" } else { "" }
  var subjects = List<Text>()
  for at, opening in openings {
    // With nothing to set a subject off, this one can't be told from a real footer.
    if layout == :plain and opening == :footer { continue }
    (subject, hash) = ("{opening.text} part {at}", "a{1_000_000 + at}")
    subjects.push(subject.trim_prefix("8301234: "))
    log.add(match layout {
      :plain => "{subject}\n"
      :bullets => "- {subject}\n"
      :one_line => "{hash} {subject}\n"
      :one_line_with_stat => "{hash} {subject}\n{stat}\n"
      :shortlog => "      {subject}\n"
    })
  }

  expect read(log).map(message => message.text) == subjects
}

table Lead | text: Str {
  bare     | ""
  emoji    | "✨ "
  ticket   | "SHOP-1 "
  tag      | "[api] "
  long_tag | "[skip ci] "
  branch   | "(develop) "
  area     | "api: "
}

table Scope | text: Str {
  absent    | ""
  word      | "(api)"
  list      | "(api, web)"
  nested    | "(ui:table)"
  path      | "(@acme/site)"
}

table Markup  | before: Str | after: Str {
  plain       | ""          | ":"
  star        | "* "        | ":"
  dash        | "- "        | ":"
  title       | "### "      | ":"
  bold        | "**"        | ":**"
  bold_name   | "**"        | "**:"
  dashed      | ""          | " -"
  bold_dashed | "**"        | "** -"
}

test "a subject is breaking just if it has a mark, whatever is around that" (
  lead: Lead,
  scope: Scope,
  is_marked: Bool,
) {
  prefix = "{each("feat", "chore")}{scope.text}{if is_marked { "!" } else { "" }}:"
  expect only("{lead.text}{prefix} explain fix!: and more").is_breaking == is_marked
  expect only("Tidy\n\n{each("*", "-")} {prefix} drop v1").is_breaking == is_marked
  if lead == :bare { expect only("{prefix} drop v1").title() == "Drop v1" }
}

test "a footer gives its advice in any markup, unless it says that there's none" (markup: Markup) {
  name = each("BREAKING CHANGE", "BREAKING-CHANGE", "Breaking changes")
  footer = "{markup.before}{name}{markup.after}"
  message = only("chore: tidy\n\n{footer} Use `v2`.")
  expect message.is_breaking and message.advice == "Use `v2`."
  expect not only("chore: tidy\n\n{footer} None").is_breaking
}

test "the spacing of a mark changes nothing in how a message reads" (lead: Lead, scope: Scope) {
  word = each("feat", "chore", "revert", "core")
  (usual, spaced) =
    ("{word}{scope.text}!: drop v1", "{word}{scope.text.replace("(", " (")}!: drop v1")
  expect only(spaced).subject == only(usual).subject
  expect only("Revert \"{spaced}\"").subject == only("Revert \"{usual}\"").subject
  expect only("{lead.text}{spaced}").is_breaking == only("{lead.text}{usual}").is_breaking
  expect only("Tidy\n\n* {spaced}").advice == only("Tidy\n\n* {usual}").advice
  expect not only(spaced.replace("!", "")).is_breaking

  for rest in ["{lead.text}v2", "{lead.text}{word}{scope.text}: drop v1"] {
    // A run of emoji is one mark, and is dropped whole.
    expect only("💥{rest}").subject == only("💥 {rest.trim_prefix(Lead.emoji.text)}").subject
  }
}

// What may stand under a heading, and the words of it that count.
table Part       | text: Str                                     | words: Str                 | is_news: Bool {
  prose          | "Node 18\nis gone."                           | "Node 18 is gone."         | true
  denial_first   | "No more Node 18."                            | "No more Node 18."         | true
  issue_first    | "#12 drops v1."                               | "#12 drops v1."            | true
  code           | "`<!-- more -->` is gone."                    | "`<!-- more -->` is gone." | true
  annotated      | "Use v2. <!-- Why? -->\n<!-- How? -->\nSoon." | "Use v2. Soon."            | true
  ticked         | "- [ ] No\n- [X] The API moved"               | "The API moved"            | true
  comment        | "<!-- List them here -->"                     | ""                         | false
  long_comment   | "<!-- Such as:\n\n## API\nBREAKING CHANGE: it moved\n-->" | ""             | false
  unticked       | "- [ ] Yes\n* [ ] Maybe"                      | ""                         | false
  rule           | "---------"                                   | ""                         | false
  nothing        | "None."                                       | "None."                    | false
  no             | "- [ ] Yes\n- [x] No"                         | "No"                       | false
  not_applicable | "_n/a_"                                       | "_n/a_"                    | false
  sentence       | "No breaking changes"                         | "No breaking changes"      | false
}

table Header | text: Str {
  loud       | "### BREAKING CHANGES"
  single     | "# Breaking change"
  colon      | "## breaking changes:"
  bold       | "## **Breaking Changes** <!-- If any -->"
  underlined | "Breaking changes\n----------------"
}

table Ending | text: Str {
  bare       | ""
  section    | "#### Testing\n\nRan the suite."
  trailers   | "Closes #12\nCo-authored-by: Bo <bo@example.com>"
  gitlab     | "See merge request acme/app!20"
}

type Parts = List<Part> where it.size <= 4

test "a section is a mark just if it has news, and its first paragraph is the advice" (
  header: Header,
  parts: Parts,
  ending: Ending,
) {
  opening = each("", "Escape <!-- in titles.", "<!--\n### BREAKING CHANGES\nList them.\n-->")
  section = parts.map(part => "{part.text}\n\n").join("")
  message =
    only("chore: tidy\n\n{opening}\n\n{header.text}\n{each("", "\n")}{section}{ending.text}")
  expect message.is_breaking == parts.any(part => part.is_news)
  first = parts.first_where(part => message.is_breaking and part.words != "")
  expect message.advice == (first?.words else "")
}

test "a footer below a section gives its advice once" (header: Header, parts: Parts) {
  section = parts.filter(part => not part.is_news).map(part => "{part.text}\n\n").join("")
  expect only("chore: tidy\n\n{header.text}\n\n{section}BREAKING CHANGE: Move.").advice == "Move."
}
