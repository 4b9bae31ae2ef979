// What the page says each person is thanked for, and that both exports agree.
import test_tabs { BrowserTab, css, role }

import ./log_helpers { Trunk, adas_three, team_log }
import ./page_helpers { fold_into, open_with, replace_log, rewrite }

with test_tabs

// The page's thanks, as an export would write them.
fn shown_rows(tab: BrowserTab) -> List<Text> {
  List.filled_by(tab.count(css(".people li")), at => {
    row = ".people li:nth-child({at + 1})"
    "- " + tab.texts(css("{row} .person, {row} .work")).join(", ")
  })
}

fn expect_thanks(tab: BrowserTab, rows: [Str]) {
  expect shown_rows(tab) == rows.map(row => Text(row))
  tab.click("Export")
  for (format, heading) in [("Markdown", "## Thanks"), ("Plain text", "Thanks\n------")] {
    tab.click(format)
    tab.click("Copy notes")
    expect tab.copied()?.ends_with("\n\n{heading}\n\n{rows.join("\n")}\n") == true
  }

  tab.click("Notes")
}

const ada = `- Ada, for "Add export"`
const bo = `- Bo, for "Speed up start"`
const cy = `- Cy, for "Rewrite the guide"`

test "each name has its words and its count of commits, and the words follow the filters" {
  tab = open_with(team_log().log)
  expect_thanks(tab, [ada, bo, cy])
  expect tab.texts(css(".people small")) == ["3 commits", "1 commit", "2 commits"]
  tab.click("Hide Docs")
  expect_thanks(tab, [ada, bo, `- Cy, for "Fix links"`])
  tab.click("Hide Docs")
  tab.type("Messages that mention", "export, guide")
  expect_thanks(tab, [`- Ada, for "Add import"`, bo, `- Cy, for "Fix links"`])
}

test "someone who only merged has just a name, and the merge is still counted" {
  branch = Trunk {}.push("Add a theme picker").signed("Bo").push("Address review")
  tab = open_with(Trunk {}.signed("Di").merge_branch(branch, 10, "Dark mode").log)
  expect_thanks(tab, [`- Ada, for "Dark mode"`, `- Bo, for "Dark mode"`, "- Di"])
  expect tab.texts(css(".people small")) == ["1 commit", "1 commit", "1 commit"]
}

test "the thanks have her wording at once, and keep it in a longer log" {
  tab = open_with(adas_three().log)
  rewrite(tab, "Add export #21", "Save as CSV")
  expect_thanks(tab, [`- Ada, for "Save as CSV"`])
  replace_log(tab, team_log().log)
  expect_thanks(tab, [`- Ada, for "Save as CSV"`, bo, cy])
}

test "they change at once when she hides, moves or folds an entry" {
  tab = open_with(team_log().log)
  tab.click("Options for Speed up start")
  tab.click("Hide from the notes")
  expect_thanks(tab, [ada, "- Bo", cy])
  tab.click("Undo")

  tab.click("Options for Crash on save")
  tab.click("Move to")
  tab.click(role(:menuitemradio, "Security"))
  expect_thanks(tab, [`- Ada, for "Crash on save"`, bo, cy])

  fold_into(tab, "Speed up start", "import")
  expect_thanks(tab, [`- Ada, for "Crash on save"`, `- Bo, for "Add import"`, cy])
}

test "the page shows code as it does in an entry, and escapes nothing" {
  tab = open_with(Trunk {}.push("feat(api): allow * in `name`").log)
  expect shown_rows(tab) == [`- Ada, for "api: Allow * in name"`]
  expect tab.texts(css(".work code")) == ["name"]
}

test "a plain list names nobody to thank" {
  tab = open_with("fix: crash on save\nfeat: add export")
  expect tab.has_text(css(".paper"), "This log names nobody to thank.")
    and shown_rows(tab).is_empty()
  tab.click("Copy notes")
  expect tab.copied()?.contains("Thanks") == false
}
