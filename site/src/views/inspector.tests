import test_tabs { css, open_tab, wait }
import ./helpers { progress, prompt, status }

with test_tabs

test "Next waiting goes round the lines that wait" {
  tab = open_tab("/")
  for id in ["TUT_LOOT", "HINT_CLIMB", "DLG_BABA_01", "TUT_LOOT"] {
    expect tab.texts(css("#inspector h2")) == [id]
    tab.click("Next waiting")
  }
}

test "a choice of case finishes the line on every platform, and is kept" {
  tab = open_tab("/")
  tab.click("PlayStation")
  tab.click("TUT_SAFETY")
  expect status(tab) == "Needs a choice"
  expect tab.texts(css(".choices strong")) == ["prawemu drążkowi", "prawym drążku"]
  expect tab.texts(css(".choices small"))
    == ["Look · Dative (komu? czemu?)", "Look · Locative (o kim? o czym?)"]
  tab.click("Choose prawym drążku")
  expect prompt(tab) == `Na moście trzymaj kciuk na prawym drążku, {hero}.`
  expect progress(tab) == "17 of 18 lines ready"
  tab.reload()
  expect tab.texts(css(".segmented .badge")) == ["3", "1", "1"]
}

test "a wrong answer can be changed, undone and redone" {
  tab = open_tab("/")
  tab.click("HINT_CLIMB")
  tab.click("Choose Spację")
  tab.click("Change answer for Przycisk A")
  tab.click("Choose Spacja")
  tab.click("Undo")
  expect status(tab) == "Needs a choice"
  tab.click("Redo")
  expect prompt(tab) == "Spacja służy też do wspinaczki."
}

test "Not a button leaves just that mention as it was" {
  tab = open_tab("/")
  tab.click("TUT_COMBO")
  tab.click("Not a button: przyciskiem B")
  expect prompt(tab) == "Skacz spacją, a uniki rób przyciskiem B."
}

test "two tabs keep each other's answers, and neither can undo the other's" {
  first = open_tab("/")
  second = open_tab("/")
  first.click("HINT_CLIMB")
  second.click("DLG_BABA_01")
  first.click("Choose Spacja")
  second.click("Choose B")
  wait(1s)
  expect progress(first) == "17 of 18 lines ready" and progress(second) == "17 of 18 lines ready"
  expect first.is_disabled("Undo") and not second.is_disabled("Undo")
}

test "the open line names its platforms, marks what changed and says why" {
  tab = open_tab("/")
  tab.click("TUT_SHOOT")
  expect tab.texts(css(".platform")).map(name => name.upper_ascii()) == ["PC", "XBOX"]
  expect tab.texts(css("figcaption mark")) == ["Pociągnij", "prawy spust"]
  expect tab.texts(css(".prompt mark")) == ["Kliknij", "lewym przyciskiem myszy"]
  expect tab.texts(css(".prompt code")) == ["<b>", "</b>", "%d"]
  expect tab.texts(css(".change strong")) == ["lewym przyciskiem myszy"]
  expect tab.texts(css(".mention small"))
    == ["Shoot · Accusative (kogo? co?)", "„Kliknij” sets the new case."]
}
