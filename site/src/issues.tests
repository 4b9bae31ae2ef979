expect find("Add tags (#12, #14) for GH-12") == ["#12", "#14"]
expect find("[SHOP-7] Port acme/site#9.") == ["SHOP-7", "acme/site#9"]
expect find("See https://example.com/acme/site/pull/31") == ["#31"]
expect find("fixes#8") == ["#8"]

test "colors, standards and anchors aren't issues" {
  expect find("Use #000 and #1a1a1a, UTF-8, SHA-256, C#7 and page.html#3").is_empty()
}

test "a body's line counts only if it's there to link an issue" {
  expect find_in_body_line("Closes: #12, #13") == ["#12", "#13"]
  expect find_in_body_line("Follow-up to #12") == ["#12"]
  expect find_in_body_line("This is faster than what we tried in #12").is_empty()
}

test "references are dropped from the ends of a title, but not from its sentence" {
  expect strip("Add tags (fixes #12) (#14)") == "Add tags"
  expect strip("Add tags, closes #12") == "Add tags"
  expect strip("[SHOP-7] Add tags") == "Add tags"
  expect strip("#7: Add tags (at last)") == "Add tags (at last)"
  expect strip("Fix #12") == "Fix #12"
  expect strip("(#12)") == "(#12)"
}

expect find("Add tags (!20, #20) as in acme/app!7. Wow!3 Fixes #9!")
  == ["!20", "#20", "acme/app!7", "#9"]
