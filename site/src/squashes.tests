// A squashed request lists its commits in its body, and one of them may be a revert.
import test_tabs

import ./helpers { Trunk, git_revert }
import ./page_helpers { bump, open_with, questions, replace_log, sentences, under }

const cache = "perf: cache sessions (#10)"
const xss = "fix: close XSS in the login form (#11)"

test "a squashed fix that also reverts something is announced" with test_tabs {
  start = Trunk {}.push(cache)
  trunk = start.push("{xss}\n\n* escape the name\n\n* {git_revert(cache, 1)}")
  tab = open_with(trunk.log)
  expect under(tab, "security") == ["Close XSS in the login form #11"] and sentences(tab).size == 1
  expect bump(tab).starts_with("Patch") and questions(tab).is_empty()

  replace_log(tab, trunk.push(git_revert(xss, 2)).log)
  expect sentences(tab) == ["Cache sessions #10"]

  replace_log(tab, start.push("fix: stop caching sessions\n\nThis reverts commit 1000001.").log)
  expect sentences(tab).is_empty() and bump(tab).starts_with("No bump")
}
