// What the page shows for a request whose title is in the subject of its merge.
import test_tabs

import ./helpers { Trunk }
import ./page_helpers { bump, open_with, sentences, under }

with test_tabs

fn with_merge(trunk: Trunk, commit: Str, message: Str) -> Trunk {
  trunk.merge_as(trunk.push(commit), message)
}

test "the address in Gitea's merge isn't its title" {
  address = "Reviewed-on: https://example.org/acme/app/pulls"
  first = "Merge pull request 'fix: crash on save' (#10) from b10 into main\n\n{address}/10"
  second = "Merge pull request 'feat!: don't read app.ini' (#13) from b13 into main\n\n{address}/13"
  fixed = with_merge(Trunk {}, "fix: crash on save", first)
  tab = open_with(with_merge(fixed, "Rename the file", second).log)
  expect sentences(tab) == ["Don't read app.ini #13", "Crash on save #10"]
  expect under(tab, "fixes") == ["Crash on save #10"] and bump(tab) == "Major for 1 breaking change"
}
