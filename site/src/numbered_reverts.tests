// GitLab's revert quotes a merge's subject, which many requests may share, and gives the number.
import test_tabs

import ./helpers { Host, Trunk }
import ./page_helpers { bump, open_with, questions, replace_log, sentences, under }

const revert = `Revert "Merge branch 'patch-1' into 'main'"`

fn from_patch(trunk: Trunk, number: Int, title: Str) -> Trunk {
  trunk.merge_as(trunk.push(title), Host.gitlab.merge_from("patch-1", number, title))
}

fn reverted_with(body: Str) -> Trunk {
  from_patch(from_patch(Trunk {}, 20, "feat: add export"), 21, "feat!: drop v1")
    .merge(22, revert, ["{revert}\n\n{body}"], host: :gitlab)
}

test "a revert cancels the request whose number it gives, or else none" with test_tabs {
  tab = open_with(reverted_with("This reverts merge request !20").log)
  expect sentences(tab) == ["Drop v1 !21"] and bump(tab).starts_with("Major")
  expect questions(tab).is_empty()

  replace_log(tab, reverted_with("This reverts merge request !21").log)
  expect sentences(tab) == ["Add export !20"] and bump(tab).starts_with("Minor")

  replace_log(tab, reverted_with("This reverts merge request !5").log)
  expect under(tab, "breaking") == ["Drop v1 !21"] and under(tab, "features") == ["Add export !20"]
  expect under(tab, "removed") == ["Reverted: Merge branch 'patch-1' into 'main'"]
  expect questions(tab) == [revert] and bump(tab).starts_with("Major")
}
