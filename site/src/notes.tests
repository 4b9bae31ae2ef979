import ./choices { Choices }
import ./helpers { groups_of }

fn written(format: Format) -> Text {
  groups = groups_of([
    "Fix #3 for *.md",
    "feat(tags): add tags (#1)",
    "chore!: rename `labels` (#1, #2)\nBREAKING CHANGE: Use `tags`.",
    "feat: add themes",
    "ci: cache",
  ])
  write(release.distill(groups, Choices {}), "Version 2.0.0", "Thanks to Ada.", format)
}

test "the notes in Markdown" {
  expect written(:markdown) == """
    # Version 2.0.0

    ## Breaking changes

    - **tags:** Add tags (#1, #2)
      - **Breaking:** Rename `labels`
        - **To upgrade:** Use `tags`.

    ## New features

    - Add themes

    ## Fixes

    - Fix #3 for \\*.md

    ## Thanks

    Thanks to Ada.

    """
}

test "plain text has no markup" {
  text = written(:plain)
  expect text.starts_with(
    "Version 2.0.0\n=============\n\nBreaking changes\n----------------\n\n- tags: Add tags"
  )
  expect text.contains("- Fix #3 for *.md\n")
}

test "notes with no entries say so" {
  nothing = release.distill(groups_of(["ci: cache"]), Choices {})
  expect write(nothing, "Notes", "", :markdown) == "# Notes\n\nThere are no changes to announce.\n"
}
