import test_tabs { css, open_tab }

with test_tabs

test "the sample becomes notes, with a version and thanks" {
  tab = open_tab("/")
  tab.click("Try a sample log")
  expect tab.texts(css(".paper h3"))
    == ["Breaking changes", "Security", "New features", "Improvements", "Fixes", "Thanks"]
  expect tab.texts(css(".sentence")) == [
    "Drop Node 18",
    "api: Return tags as objects #224",
    "share: Escape note titles to prevent XSS #236",
    "editor: Add a slash menu for inserting blocks #212",
    "sync: Keep edits made offline and send them later #198",
    "Pin notes to the top of a notebook #240",
    "search: Index notes in the background #205",
    "export: Keep images in exported PDFs #231",
    "Fix the cursor jumping after a paste on Safari #243",
  ]
  expect tab.texts(css(".advice")) == [
    "To upgrade: Servers need Node 20 or later.",
    "To upgrade: Read tag.name where you used the tag itself.",
  ]
  expect tab.texts(css(".paper h2, .bump")) == ["Version 2.0.0", "Major for 2 breaking changes"]
  expect tab.texts(css(".person")) == [
    "Jonas Lindqvist", "Mira Okafor", "Noor Haddad", "Priya Raman", "Tomás Ferreira", "Yuki Hara",
  ]
  expect tab.texts(css(".work")) == [
    `for "sync: Keep edits made offline and send them later"`,
    `for "Drop Node 18"`,
    `for "Fix the cursor jumping after a paste on Safari"`,
    `for "editor: Add a slash menu for inserting blocks"`,
    `for "api: Return tags as objects"`,
    `for "editor: Add a slash menu for inserting blocks"`,
  ]
  expect tab.texts(css(".people small"))
    == ["5 commits", "6 commits", "1 commit", "5 commits", "5 commits", "5 commits"]
}

test "the example in README.md gives the notes that it shows" {
  log = """
    Revert "feat: add themes" (@ada)
    docs: fix links (@cy)
    fix: crash on save (#15) (@bo)
    fix: tags lose their color (#12) (@ada)
    feat: add themes (@ada)
    feat: add tags (#12) (@ada)
    """
  tab = open_tab("/")
  tab.paste("Change messages", log)
  tab.type(css(".masthead input"), "1.4.2")
  tab.click("Copy notes")
  expect tab.copied() == """
    # Version 1.5.0

    ## New features

    - Add tags (#12)

    ## Fixes

    - Crash on save (#15)

    ## Thanks

    - @ada, for "Add tags"
    - @bo, for "Crash on save"
    - @cy, for "Fix links"

    """
}

test "the last release gives the next, and both outlast a reload" {
  tab = open_tab("/")
  tab.type("Change messages", "fix: colors\nfeat: tags")
  expect tab.texts(css(".paper h2, .bump"))
    == ["Release notes", "Minor for 1 feature added or removed"]
  tab.type(css(".masthead input"), "one")
  expect tab.is_visible("Write it like 1.4.2")
  tab.type(css(".masthead input"), "v3.1.4")
  tab.reload()
  expect tab.texts(css(".paper h2")) == ["Version v3.2.0"]
  tab.click("Clear")
  expect tab.is_visible("Try a sample log") and tab.is_focused("Change messages")
}

test "a log with no news says so" {
  tab = open_tab("/")
  tab.type("Change messages", "Revert \"feat!: tags\"\nci: cache\nfeat!: tags")
  expect tab.is_visible("There are no changes to announce. Every message was canceled or hidden.")
  expect tab.texts(css(".bump")) == ["No bump since nothing changes for users"]
}

test "a log can be dropped as a file, and one that isn't text changes nothing" {
  tab = open_tab("/")
  tab.add_file("log.txt", "text/plain", "feat: tags".bytes)
  tab.add_file("photo.jpg", "image/jpeg", [0xff, 0xd8])
  tab.drop_files("Change messages", ["log.txt"])
  tab.drop_files("Change messages", ["photo.jpg"])
  expect tab.is_visible("That file isn't UTF-8 text, so the log is as it was.")
  expect tab.texts(css(".sentence")) == ["Tags"]
}

test "the notes are still made if the browser can't save the log" {
  tab = open_tab("/")
  tab.set_storage_full(true)
  tab.paste("Change messages", "feat: tags")
  expect tab.texts(css(".sentence")) == ["Tags"]
}

test "each screen fits a phone" {
  tab = open_tab("/")
  tab.resize(360, 740)
  for label in ["Change messages", "Try a sample log", "Trace", "Export"] {
    tab.click(label)
    expect not tab.overflows_horizontally(css("html"))
  }
}

test "clicking about at random breaks nothing" {
  set_time_limit(120s)
  tab = open_tab("/")
  tab.click("Try a sample log")
  tab.run_random_steps(80)
}
