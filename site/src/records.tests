fn subjects(text: Str) -> List<Text> { read(text).map(record => record.subject) }

const full_log = """
  commit 1111111aaaa (HEAD -> main)
  Merge: 2222222 3333333
  Author: Ada Okafor <ada@example.com>
  Date:   Thu Jan 7 10:00:00 2027 +0000

      feat: add tags

      commit 4444444
      Closes #12

   src/tags.ts | 4 ++--
   1 file changed, 2 insertions(+), 2 deletions(-)

  commit 2222222bbbb 5555555
  Author: Bo Lind <bo@example.com>
  Date:   Wed Jan 6 10:00:00 2027 +0000

      fix: stop a crash

  diff --git a/a.ts b/a.ts
  -old line
  +new line
  """

test "git log gives a record for each commit, whatever is printed below it" {
  for text in [Text(full_log), full_log.replace("\n", "\r\n")] {
    [first, second] = read(text) else panic("expected two records")
    expect (first.line, first.hash, first.subject) == (1, "1111111aaaa", "feat: add tags")
    expect first.author == "Ada Okafor <ada@example.com>"
      and first.parents == ["2222222", "3333333"]
    expect first.body.filter(line => line != "") == ["commit 4444444", "Closes #12"]
    expect (second.line, second.subject, second.parents) == (14, "fix: stop a crash", ["5555555"])
    expect second.body.all(line => line == "")
  }
}

test "a log that has lost its indentation is still read" {
  [record] = read("commit 1111111\nAuthor: Bo\n\nAdd tags\n\nCloses #12") else panic("expected one")
  expect (record.subject, record.body) == ("Add tags", ["", "Closes #12"])
}

test "a graph's lines are ignored" {
  expect subjects(
    "*   commit 1111111\n|\\  Author: Bo\n| | \n| |     Add tags\n| | \n| * commit 2222222\n|/  Author: Bo\n|   \n|       Fix it"
  ) == ["Add tags", "Fix it"]
  expect subjects("*   1111111 Add tags\n|\\\n| * 2222222 Fix it\n|/") == ["Add tags", "Fix it"]
}

test "so are the dashes that a graph draws for a merge of several branches" {
  expect subjects("*-.   commit 1111111\n|\\ \\  Author: Bo\n| | | \n| | |     Merge them")
    == ["Merge them"]
}

test "a line typed above or below a full log is a message too" {
  expect subjects("Add themes\ncommit 1111111\n\n    Add tags\n\nAdd export")
    == ["Add themes", "Add tags", "Add export"]
}

test "--oneline gives hashes, and its branch names are dropped" {
  records = read("1111111 (HEAD -> main, tag: v2) Add tags\nabcdefa (side) Fix it\nadded more")
  expect records.map(record => (record.hash, record.subject))
    == [("1111111", "Add tags"), ("abcdefa", "Fix it"), ("", "added more")]
}

test "a list's bullets, rules and blank lines are dropped" {
  records = read("- Add tags\n\n  * Fix it\n-----\n12. Speed up\n• 3D view")
  expect records.map(record => (record.line, record.subject))
    == [(1, "Add tags"), (3, "Fix it"), (5, "Speed up"), (6, "3D view")]
}

test "a list can say who made each change" {
  records = read(
    "* Add tags by @ada in https://example.com/a/b/pull/4\nFix it (@bo)\nCy Tan (1):\n      Speed up"
  )
  expect records.map(record => (record.subject, record.author)) == [
    ("Add tags (https://example.com/a/b/pull/4)", "@ada"),
    ("Fix it", "@bo"),
    ("Speed up", "Cy Tan"),
  ]
}

test "in a list, a footer belongs to the message above it" {
  expect subjects(
    "feat: add tags\nBREAKING CHANGE: labels are gone\nBack out\nThis reverts commit 1111111."
  ) == ["feat: add tags", "Back out"]
  expect subjects("Add tags\nBREAKING CHANGE: drop Node 18").size == 2
  expect subjects("Add tags\n  BREAKING CHANGE - labels are gone") == ["Add tags"]
}

test "any text can be read" (text: Text) { expect read(text).size <= text.lines().size }

test "--oneline can have --stat and --patch too" {
  text = "1111111 Add tags\n a.ts | 1 +\n 1 file changed, 1 insertion(+)\ndiff --git a b\n+x\n2222222 Fix it"
  expect subjects(text) == ["Add tags", "Fix it"]
}

expect subjects("1111111 (experimental) Fix it") == ["(experimental) Fix it"]

expect subjects("2222222 (HEAD) Fix it\n1111111 (BREAKING) Drop it")
  == ["Fix it", "(BREAKING) Drop it"]

expect subjects("Back out\n\nThis reverts commit 2222222, reversing\nchanges made to 1111111.")
  == ["Back out"]

test "--oneline can have --parents" {
  [record] = read("3333333 1111111 2222222 (main) Merge it") else panic("expected one")
  expect (record.hash, record.parents, record.subject)
    == ("3333333", ["1111111", "2222222"], "Merge it")
}

test "a line that only looks like part of git's output is a message" {
  line = each("Changes made to the settings page", "SHOP-12 | 404 page is blank")
  expect subjects("Add tags\n{line}") == ["Add tags", line]
}

test "a shortlog has no footers" {
  expect subjects("Ada (2):\n      feat: add tags\n      BREAKING CHANGE: drop Node 18")
    == ["feat: add tags", "BREAKING CHANGE: drop Node 18"]
}

test "a number that opens two different lines isn't one commit's hash" {
  [first, second] = read("8301234: fix: crash\n8301234: feat!: drop v1") else panic("expected two")
  expect not hashes.are_same(first.hash, second.hash) and second.subject == "feat!: drop v1"
}

type Columns = Int where 0 <= it <= 4

test "a graph of any width reads as the log does without it" (
  left: Columns,
  more_branches: Columns,
  right: Columns,
) {
  dashes = if more_branches == 0 { "" } else { "{"-".repeat(2 * more_branches - 1)}." }
  node = "{"| ".repeat(left)}*{dashes}   {"| ".repeat(right)}"
  lines =
    each("commit 1111111\nAuthor: Bo\n\n    Add tags\n\n    Closes #1", "1111111 Add tags").lines()
  drawn = [node + lines[0]] + lines[1..].map(line => "| ".repeat(node.size / 2) + line)
  expect read(drawn.join("\n")) == read(lines.join("\n"))
}

test "--oneline can have both --graph and --patch" {
  text = """
    * 94605da fix: crash on save
    | diff --git a/tags.txt b/tags.txt
    | index 587be6b..b77b4eb 100644
    | --- a/tags.txt
    | +++ b/tags.txt
    | @@ -1 +1,2 @@
    |  x
    | +y
    * 81b1e7e feat: add tags
      diff --git a/tags.txt b/tags.txt
      new file mode 100644
      index 0000000..587be6b
      --- /dev/null
      +++ b/tags.txt
      @@ -0,0 +1 @@
      +x
    """
  expect read(text) == [
    Record { line: 1, hash: "94605da", subject: "fix: crash on save" },
    Record { line: 9, hash: "81b1e7e", subject: "feat: add tags" },
  ]
}

// A file may have any text in it, even a log.
table FileLine | text: Str {
  blank        | ""
  prose        | "Add themes"
  one_line     | "1234abc Add themes"
  node         | "* 1234abc Add themes"
  branch_node  | "| * 1234abc Add themes"
  header       | "commit 1234abc"
  footer       | "BREAKING CHANGE: drop v1"
}

table Sign | text: Str {
  kept     | " "
  added    | "+"
  removed  | "-"
}

// What --graph draws beside a commit's first line, and beside its others.
table Drawing | first: Str | rest: Str {
  trunk       | "* "       | "| "
  root        | "* "       | "  "
  left        | "* | "     | "| | "
  right       | "| * "     | "| | "
  joining     | "| * | "   | "| |   "
}

test "a log has the same messages with its diffs as without, whatever they hold" (
  commits: List<(Drawing, List<(Sign, FileLine)>)>,
  has_graph: Bool,
  is_one_line: Bool,
  has_stat: Bool,
) {
  var log = ""
  for at, (drawing, changes) in commits {
    (first, rest) = if has_graph { (drawing.first, drawing.rest) } else { ("", "") }
    hash = "a{1_000_000 + at}"
    text = (if is_one_line { "{hash} Part {at}\n" } else { "commit {hash}\n\n    Part {at}\n\n" })
      + (if has_stat { " a.ts | 1 +\n 1 file changed, 1 insertion(+)\n\n" } else { "" })
      + "diff --git a/a.ts b/a.ts\nindex 587be6b..b77b4eb 100644\n@@ -1 +1,2 @@"
      + changes.map(((sign, line)) => "\n{sign.text}{line.text}").join("")
    log.add("{first}{text.replace("\n", "\n{rest}")}\n")
  }

  expect subjects(log) == List.filled_by(commits.size, at => "Part {at}")
  expect read(log).all(record => record.hash != "" and record.body.all(line => line == ""))
}
