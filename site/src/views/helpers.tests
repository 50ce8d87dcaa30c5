import test_tabs { BrowserTab, css }

// What the open line's preview says.
pub fn prompt(tab: BrowserTab) -> Text { tab.texts(css(".prompt")).join("|") }

pub fn status(tab: BrowserTab) -> Text { tab.texts(css("#inspector .badge")).join("|") }

pub fn progress(tab: BrowserTab) -> Text { tab.texts(css(".progress span")).join("|") }
