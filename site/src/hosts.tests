const merge = "Merge branch 'config' into 'main'"

const body: List<Text> = ["", "Tags", "See merge request !7", "See merge request a/b/c!20"]

expect read_merge(merge, body, 2) == TitledMerge {
  number: "!20",
  title: "Tags (!20)",
  title_place: :body,
  lines: body[1..],
  is_from_shared_branch: false,
}

expect read_merge("Add tags", ["Tags", "See merge request acme/app!20"], 2) is none
expect read_merge(merge, ["Tags", "See merge request for more!"], 2) is none
expect read_subject("Merged in the old settings (#20)").number is none

fn merges_shared_branch(line: Str) -> Bool { read_subject(line).is_from_shared_branch() }

expect merges_shared_branch("Merge pull request #30 from acme/Release/2.1")
expect merges_shared_branch("Merge branch 'next' into 'main'")
expect merges_shared_branch("Merged in DEVELOPMENT (pull request #30)")

test "a branch isn't shared for its target, its owner or a part of its name" {
  expect not merges_shared_branch(
    each(
      "Merge pull request #30 from release/notes",
      "Merge pull request #30 from bo/releases",
      "Merge pull request #30 from bo/pre-release-2",
      "Merge branch 'tags' into 'develop'",
      "Merge branch 'bo/develop' into 'main'",
      "Merge branch 'dev's-tags' into 'main'",
      "Merged in feature/dev (pull request #30)",
      "Merged in develop and tidied up",
      "Merge pull request 'Develop' (#30) from bo/develop into develop",
      "Merge pull request 'Tags' (#30) from dev/develop:tags into main",
      "Merge pull request 'Pull' (#2) from develop into x' (#30) from tags into main",
    )
  )
}

test "Gitea's title may have anything in it" (start: Text, end: Text) {
  title = "{start}x{each("", "'", "' (#2) from dev into main")}{end}"
  line = "Merge pull request '{title}' (#30) from tags into main"
  expect read_merge(line, [], 2)?.title == "{title} (#30)"
}

// The subject has been cut short.
expect read_merge("Merge pull request 'Add tags", ["Reviewed-on: the address"], 2) is none

expect not is_shared_branch("Develop a plan") and not is_shared_branch("Release-notes get a filter")

test "a subject is only a title if it's a merge's, ends with a number and doesn't begin Merge" {
  for title in [
    "Add tags",
    "Merged cells keep their color",
    "fix: a slip (#7)",
    "Revert \"Tags\"",
  ] {
    expect read_merge("{title} (#20)", ["Why it's needed."], 2)?.title == "{title} (#20)"
    expect read_merge("{title} (#20)", ["Why it's needed."], each(0, 1)) is none
  }

  for subject in [
    "Merge tag clouds (#20)", "Merge: tags (#20)", "Add tags #20", "Add tags (#20) at last",
    "Add tags (#20, #21)", "Use black (#000)", "Add tags (#20) (again)",
  ] {
    expect read_merge(subject, ["Why it's needed."], 2) is none
  }
}
