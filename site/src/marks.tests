// What the page makes of the ways to say that a change is breaking.
import test_tabs { css }

import ./log_helpers { commit }
import ./page_helpers { bump, open_with, under }

test "a space before a scope, or none after 💥, doesn't lose the mark" with test_tabs {
  tab = open_with("feat (api)!: drop v1\nchore (deps)!: require Python 3.10\n💥drop Node 18")
  expect under(tab, "breaking") == ["Drop Node 18", "deps: Require Python 3.10", "api: Drop v1"]
  expect tab.texts(css(".sentence b")) == ["deps:", "api:"]
}

test "a footer with a dash, or a section under a heading, gives advice" with test_tabs {
  body = each(
    "BREAKING CHANGE - Node 18 is gone.",
    "### Breaking changes\n\nNode 18 is gone.\n\n### Testing\n\nRan the suite.",
  )
  tab = open_with(commit("1111111 0000000", "chore: update the runtime\n\n{body}"))
  expect under(tab, "breaking") == ["Update the runtime"]
  expect tab.texts(css(".advice")) == ["To upgrade: Node 18 is gone."]
}

test "a template's heading with nothing to report is no mark" with test_tabs {
  filling = each("", "<!-- List them here -->", "No breaking changes.", "- [ ] Yes\n- [x] No")
  body = "### BREAKING CHANGES\n\n{filling}\n\n### Testing\n\nRan the suite."
  tab = open_with(commit("1111111 0000000", "fix: crash on save\n\n{body}"))
  expect under(tab, "fixes") == ["Crash on save"] and tab.count(css(".advice")) == 0
  expect bump(tab).starts_with("Patch")
}
