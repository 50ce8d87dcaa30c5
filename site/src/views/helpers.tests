import test_tabs { BrowserTab, css, open_tab }

// What the open line's preview says.
pub fn prompt(tab: BrowserTab) -> Text { tab.texts(css(".prompt")).join("|") }

pub fn status(tab: BrowserTab) -> Text { tab.texts(css("#inspector .badge")).join("|") }

pub fn progress(tab: BrowserTab) -> Text { tab.texts(css(".progress span")).join("|") }

// Opens the sample game with another string table, and goes to the review.
pub fn open_with(strings: Str) -> BrowserTab {
  tab = open_tab("/")
  tab.click("Strings")
  tab.type("String table", "")
  tab.paste("String table", strings)
  tab.click("Review")
  tab
}

pub fn fill(tab: BrowserTab, field: Str, text: Str) {
  tab.type(field, text)
  tab.press("enter")
}

// These two go to Words, and stay there.
pub fn add_lead_in(tab: BrowserTab, words: Str, form: Str) {
  for step in ["Words", "Add a lead-in"] { tab.click(step) }
  tab.type("Case of the lead-in „”", form)
  fill(tab, "Words of the lead-in „”", words)
}

pub fn add_phrase(tab: BrowserTab, words: Str, scope: Str) {
  for step in ["Words", "Add a phrase"] { tab.click(step) }
  fill(tab, "Identifiers for the phrase „”", scope)
  fill(tab, "Words of the phrase „”", words)
}

// How many mentions each lead-in and phrase applies to, as Words shows it.
pub fn uses(tab: BrowserTab) -> List<Text> { tab.texts(css(".uses")) }

// This goes to Words too. `platform` is its button's label there.
pub fn list_picture(tab: BrowserTab, platform: Str, control: Str, picture: Str) {
  for step in ["Words", platform, control] { tab.click(step) }
  fill(tab, "Picture", picture)
}
