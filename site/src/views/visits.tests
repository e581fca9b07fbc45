// What the page tests share.
import json
import test_tabs { BrowserTab, css, open_blank_tab }
import ../rules/estate/estate { Estate }

// A test can only write to `:unsent` once the page is open, so the board begins in the old area.
pub fn open_estate(estate: Estate) -> BrowserTab {
  tab = open_blank_tab()
  tab.store(:local, "estate", json.encode(estate))
  tab.visit("/")
  tab.store(:unsent, "estate", json.encode(estate))
  tab
}

// The names of the loads in a column, from the top.
pub fn names_in(tab: BrowserTab, column: Str) -> List<Text> {
  tab.texts(css("#column-{column} h4"))
}
