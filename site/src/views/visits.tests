// What the page tests share.
import json
import test_tabs { BrowserTab, css, open_blank_tab }
import ../rules/estate/estate { Estate }

// A test can only write to `:unsent` once the page is open, so the board begins in the old area.
pub fn open_estate(estate: Estate) -> BrowserTab {
  tab = open_blank_tab()
  tab.store(:local, "estate", json.encode(estate))
  tab.visit("/")
  tab.store(:unsent, "estate", json.encode(estate))
  tab
}

// The names of the loads in a column, from the top.
pub fn names_in(tab: BrowserTab, column: Str) -> List<Text> {
  tab.texts(css("#column-{column} h4"))
}

// The verdict's headline, and then its detail.
pub fn verdict(tab: BrowserTab) -> List<Text> { tab.texts(css(".finding h2, .finding p")) }

// What a card says that its load gets.
pub fn fate(tab: BrowserTab, id: Int) -> Text { tab.texts(css("#load-{id} .fate"))[0] }

// Types in a field, and presses Enter.
pub fn enter(tab: BrowserTab, field: Str, entry: Str) {
  tab.type(field, entry)
  tab.press("enter")
}
