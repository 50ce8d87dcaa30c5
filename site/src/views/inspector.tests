import test_tabs { css, open_tab, wait }
import ./helpers { open_with, progress, prompt, status }

with test_tabs

test "Next waiting goes round the lines that wait" {
  tab = open_tab("/")
  for id in ["TUT_LOOT", "HINT_CLIMB", "DLG_BABA_01", "TUT_LOOT"] {
    expect tab.texts(css("#inspector h2")) == [id]
    tab.click("Next waiting")
  }
}

test "a choice of case finishes the line on every platform, and is kept" {
  tab = open_tab("/")
  tab.click("PlayStation")
  tab.click("TUT_SAFETY")
  expect status(tab) == "Needs a choice"
  expect tab.texts(css(".choices strong")) == ["prawemu drążkowi", "prawym drążku"]
  expect tab.texts(css(".choices small"))
    == ["Look · Dative (komu? czemu?)", "Look · Locative (o kim? o czym?)"]
  tab.click("Choose prawym drążku")
  expect prompt(tab) == `Na moście trzymaj kciuk na prawym drążku, {hero}.`
  expect progress(tab) == "17 of 18 lines ready"
  tab.reload()
  expect tab.texts(css(".segmented .badge")) == ["3", "1", "1"]
}

test "a wrong answer can be changed, undone and redone" {
  tab = open_tab("/")
  tab.click("HINT_CLIMB")
  tab.click("Choose Spację")
  tab.click("Change answer for Przycisk A")
  tab.click("Choose Spacja")
  tab.click("Undo")
  expect status(tab) == "Needs a choice"
  tab.click("Redo")
  expect prompt(tab) == "Spacja służy też do wspinaczki."
}

test "Not a button leaves just that mention as it was" {
  tab = open_tab("/")
  tab.click("TUT_COMBO")
  tab.click("Not a button: przyciskiem B")
  expect prompt(tab) == "Skacz spacją, a uniki rób przyciskiem B."
}

test "two tabs keep each other's answers, and neither can undo the other's" {
  first = open_tab("/")
  second = open_tab("/")
  first.click("HINT_CLIMB")
  second.click("DLG_BABA_01")
  first.click("Choose Spacja")
  second.click("Choose B")
  wait(1s)
  expect progress(first) == "17 of 18 lines ready" and progress(second) == "17 of 18 lines ready"
  expect first.is_disabled("Undo") and not second.is_disabled("Undo")
}

test "the open line names its platforms, marks what changed and says why" {
  tab = open_tab("/")
  tab.click("TUT_SHOOT")
  expect tab.texts(css(".platform")).map(name => name.upper_ascii()) == ["PC", "XBOX"]
  expect tab.texts(css("figcaption mark")) == ["Pociągnij", "prawy spust"]
  expect tab.texts(css(".prompt mark")) == ["Kliknij", "lewym przyciskiem myszy"]
  expect tab.texts(css(".prompt code")) == ["<b>", "</b>", "%d"]
  expect tab.texts(css(".change strong")) == ["lewym przyciskiem myszy"]
  expect tab.texts(css(".mention small"))
    == ["Shoot · Accusative (kogo? co?)", "„Kliknij” sets the new case."]
}

test "changing one answer leaves the line's other answers alone" {
  tab = open_with("ONE=Przycisk A to skok, więc znajdź przycisk A")
  for step in ["Choose Spacja", "Choose spację", "Change answer for Przycisk A"] { tab.click(step) }
  expect prompt(tab) == "Spacja / Spację to skok, więc znajdź spację"
}

test "a decision doesn't reach a line with just the same text, or just the same identifier" {
  tab = open_with("ONE=Przycisk A\nTWO=Przycisk A\nTWO=Przycisk A!")
  for step in ["Next waiting", "Choose Spacja"] { tab.click(step) }
  expect tab.texts(css("td .new-text")) == ["Spacja / Spację", "Spacja", "Spacja / Spację!"]
}

test "a choice shows its verb if that changes too" {
  tab = open_with("ONE=Naciśnij przycisk A")
  tab.click("Actions")
  tab.type("Identifiers for Confirm", "")
  tab.type("Confirm on PC", "lewy przycisk myszy")
  tab.click("Review")
  expect tab.texts(css(".choices strong")) == ["spację", "Kliknij lewym przyciskiem myszy"]
  tab.click("Choose Kliknij lewym przyciskiem myszy")
  expect prompt(tab) == "Kliknij lewym przyciskiem myszy"
}

test "a mention that needs no choice still names each case that it could be" {
  tab = open_tab("/")
  tab.click("TUT_SAFETY")
  expect tab.texts(css(".mention small")) == ["Look · Dative or Locative"]
}
