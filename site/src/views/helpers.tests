import test_tabs { BrowserTab, css, open_tab }

// What the open line's preview says.
pub fn prompt(tab: BrowserTab) -> Text { tab.texts(css(".prompt")).join("|") }

pub fn status(tab: BrowserTab) -> Text { tab.texts(css("#inspector .badge")).join("|") }

pub fn progress(tab: BrowserTab) -> Text { tab.texts(css(".progress span")).join("|") }

// Opens the sample game with another string table, and goes to the review.
pub fn open_with(strings: Str) -> BrowserTab {
  tab = open_tab("/")
  tab.click("Strings")
  tab.type("String table", "")
  tab.paste("String table", strings)
  tab.click("Review")
  tab
}

pub fn fill(tab: BrowserTab, field: Str, text: Str) {
  tab.type(field, text)
  tab.press("enter")
}
