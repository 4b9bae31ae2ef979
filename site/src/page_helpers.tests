// Works the page, and reads back what it shows.
import test_tabs { BrowserTab, css, open_tab }

pub fn open_with(log: Str) -> BrowserTab {
  tab = open_tab("/")
  tab.paste("Change messages", log)
  tab
}

// Typing a long log would distill it again at each key.
pub fn replace_log(tab: BrowserTab, log: Str) {
  tab.type("Change messages", "")
  tab.paste("Change messages", log)
}

pub fn rewrite(tab: BrowserTab, sentence: Str, wording: Str) {
  tab.click(css(".sentence", text: sentence))
  tab.type("Wording", wording)
  tab.press("enter")
}

pub fn fold_into(tab: BrowserTab, entry: Str, search: Str) {
  tab.click("Options for {entry}")
  tab.click("Fold into…")
  tab.type("Search the entries", search)
  tab.press("enter")
}

// `place` counts from 1, in the one list of messages that's open.
pub fn split_off(tab: BrowserTab, place: Int) {
  tab.click(css(".sources li:nth-child({place}) .own-entry"))
}

pub fn sentences(tab: BrowserTab) -> List<Text> { tab.texts(css(".sentence")) }

pub fn under(tab: BrowserTab, heading: Str) -> List<Text> {
  tab.texts(css(".under-{heading} .sentence"))
}

pub fn bump(tab: BrowserTab) -> Text { tab.texts(css(".bump")).join("") }

pub const no_bump = "No bump since nothing changes for users"

pub fn questions(tab: BrowserTab) -> List<Text> { tab.texts(css(".doubted")) }

// Opens the trace, and gives its word on each message.
pub fn reasons(tab: BrowserTab) -> List<Text> {
  tab.click("Trace")
  tab.texts(css(".why"))
}

// Opens the trace, and gives each message's subject.
pub fn traced(tab: BrowserTab) -> List<Text> {
  tab.click("Trace")
  tab.texts(css(".message"))
}
