import test_tabs { css, wait }

import ./page_helpers { open_with, sentences }
import ./sample
import ./streams

with test_tabs

const log = "Revert \"feat: themes\"\nci: cache\nfix: colors (#1)\nfeat: themes\nfeat: tags (#1)"

test "the stages count the messages, and draw their shares" {
  tab = open_with(sample.log)
  expect tab.texts(css(".stage strong")) == ["28", "5", "6", "8", "9"]
  expect tab.attribute(css("path.hidden"), "d") == streams.outline(:hidden, [5, 6, 8, 9])
  tab.click("Paste next week's log")
  expect tab.texts(css(".stage strong")) == ["34", "7", "8", "9", "10"]
  expect not sentences(tab).has("Pin notes to the top of a notebook #240")
}

test "the trace has each message once, in the pasted order" {
  tab = open_with(log)
  tab.click("Trace")
  expect tab.texts(css(".message")) == log.lines().map(line => Text(line))
  expect tab.texts(css(".outcome")) == ["Canceled", "Hidden", "Folded", "Canceled", "Announced"]
  expect tab.texts(css(".why")) == [
    "Reverts line 4",
    "Routine: Build and CI",
    "New features › Tags",
    "Reverted by line 1",
    "New features › Tags",
  ]
  expect tab.count(css(".back")) == 1
}

test "a stage opens its own messages, and a message leads to its entry" {
  tab = open_with(log)
  tab.click("Trace the 2 canceled")
  expect tab.texts(css(".message")) == [`Revert "feat: themes"`, "feat: themes"]
  tab.click("Trace all 5 pasted")
  expect tab.count(css(".message")) == 5
  tab.click("Trace the 1 folded")
  tab.click("New features › Tags")
  expect tab.is_focused(css(".entry"))
}

test "what was hidden can be brought back, with its follow-ups" {
  tab = open_with(log)
  tab.click("Options for Tags")
  tab.click("Hide from the notes")
  tab.click("Trace the 3 hidden")
  expect tab.texts(css(".why"))
    == ["Routine: Build and CI", "You hid it, along with line 5", "You hid it"]
  tab.click("Bring back line 3")
  tab.click("Bring back line 2")
  tab.click("Notes")
  expect sentences(tab) == ["Tags #1", "Cache"]
}

test "a message has its hash, author and line, and can be found by its author" {
  tab = open_with(sample.log)
  tab.click("Trace the 5 canceled")
  tab.type(css(".trace input[type=search]"), "mira")
  wait(1s)
  expect tab.texts(css(".message")) == [`Revert "feat: suggest a title for untitled notes (#220)"`]
  expect tab.texts(css(".message + small")) == ["bf076bd · Mira Okafor · line 94"]
}
