import test_tabs { css, open_tab }
import ./helpers { add_lead_in, list_picture, open_with, progress, prompt, status }

with test_tabs

test "a shared button can be approved, and the approval withdrawn" {
  tab = open_tab("/")
  tab.click("TUT_LOOT")
  tab.click("Approve as shown")
  expect status(tab) == "Approved" and progress(tab) == "16 of 18 lines ready"
  tab.click("Withdraw approval")
  expect status(tab) == "Shared button"
  tab.click("HINT_CLIMB")
  expect not tab.is_visible("Approve as shown")
  tab.click("Reword")
  expect tab.is_visible("A mention that isn't settled still has its old name below.")
}

test "her wording is refused until it has the placeholders" {
  tab = open_tab("/")
  tab.click("TUT_SHOOT")
  tab.click("Reword")
  tab.type("Your wording", "Strzał: <b>LPM</b>")
  expect tab.is_visible("Keep exactly these placeholders, in this order: <b> </b> %d")
  expect tab.is_disabled("Use this wording")
  tab.type("Your wording", "Strzał: <b>LPM</b> (%d)")
  tab.click("Use this wording")
  expect prompt(tab) == "Strzał: <b>LPM</b> (%d)"
}

test "half-typed wording doesn't follow her to another line or platform" {
  tab = open_tab("/")
  tab.click("Reword")
  tab.type("Your wording", "W połowie")
  tab.click(each("TUT_JUMP", "Switch"))
  expect tab.count(css("textarea")) == 0 and not tab.screen().contains("W połowie")
}

test "an approved line waits again once its mapping has changed" {
  tab = open_tab("/")
  for step in ["TUT_LOOT", "Approve as shown", "Actions"] { tab.click(step) }
  tab.type("Reload on PC", "klawisz R")
  for step in ["Review", "TUT_LOOT"] { tab.click(step) }
  expect status(tab) == "Needs a look" and tab.has_text(css("#inspector"), "no longer applies")
  tab.click("Withdraw approval")
  expect status(tab) == "Rewritten"
}

test "wording that's blank, or that would break the table, is refused" {
  tab = open_with("ONE=Skacz przyciskiem A")
  tab.click("Reword")
  expect not tab.is_disabled("Use this wording")
  tab.type("Your wording", "")
  tab.paste("Your wording", each(" ", "Skacz\nTWO=spacją"))
  expect tab.is_disabled("Use this wording")
}

test "each refusal says why, in a table that could hold any text" {
  (wording, reason) = each(
    (" ", "The line can't be empty."),
    ("Skacz %s", "The old line has no placeholders, so this one can't have any."),
  )
  tab = open_with("ONE,Skacz przyciskiem A")
  tab.click("Reword")
  tab.type("Your wording", wording)
  expect tab.texts(css("form .danger")) == [reason] and tab.is_disabled("Use this wording")
}

test "the draft is approved, and withdrawn, just on the platform that's under review" {
  tab = open_with("ONE=Wciśnij lewą gałkę")
  for step in ["Approve as shown", "Switch", "Approve as shown"] { tab.click(step) }
  expect status(tab) == "Approved"
  for step in ["PC", "Withdraw approval", "Export", "Download strings.switch.txt"] {
    tab.click(step)
  }

  expect tab.downloads()[0].text() == "ONE=Wciśnij lewy drążek"
  expect tab.texts(css(".tally")) == [
    "0 rewritten · 0 approved · 0 unchanged",
    "0 rewritten · 0 approved · 0 unchanged",
    "0 rewritten · 1 approved · 0 unchanged",
  ]
}

test "an approved line shows no more warnings or questions" {
  tab = open_tab("/")
  expect tab.count(css("#inspector .alert")) == 1 and tab.count(css(".mention")) == 2
  tab.click("Approve as shown")
  expect tab.count(css("#inspector .alert")) == 0 and tab.count(css(".mention")) == 0
}

test "her wording can be searched for, and is what she starts from next time" {
  tab = open_tab("/")
  for step in ["TUT_WALK", "Reword"] { tab.click(step) }
  expect tab.value("Your wording") == "Poruszaj się klawiszami WASD."
  tab.type("Your wording", "Marsz: WASD")
  tab.click("Use this wording")
  tab.type("Search", "Marsz")
  tab.click("Reword")
  expect tab.texts(css("td .new-text")) == ["Marsz: WASD"]
  expect tab.value("Your wording") == "Marsz: WASD"
}

test "half-typed wording outlasts an answer about its line" {
  tab = open_with("ONE=Przycisk A to skok")
  tab.click("Reword")
  tab.type("Your wording", "Skaczesz zawsze")
  tab.click("Choose Spacja")
  expect tab.count(css("textarea")) == 1 and tab.value("Your wording") == "Skaczesz zawsze"
}

test "whatever changes her line while she rewords it, her text stays and she's told" {
  set_time_limit(120s)
  tab = open_with("ONE=Przycisk X przeładowuje, a [Y] otwiera, jak przycisk A")
  notice = "The line has changed since you began to type. Check your wording against it."
  tab.click("Reword")
  tab.type("Reload on PC", "klawisz Q")
  tab.click("Undo")
  expect tab.value("Your wording") == "Klawisz E przeładowuje, a [E] otwiera, jak przycisk A"
  tab.type("Your wording", "Mój tekst")
  expect not tab.is_visible(notice)
  match each("answer", "move", "no button", "redo") {
    "answer" => tab.click("Choose spacja")
    "move" => tab.type("Reload on PC", "klawisz R")
    "no button" => tab.click("Not a button: Przycisk X")
    else => tab.click("Redo")
  }

  expect tab.value("Your wording") == "Mój tekst" and tab.is_visible(notice)
  tab.click("Use this wording")
  expect prompt(tab) == "Mój tekst"
}

test "her wording outlasts a new lead-in, but not the loss of one that it was written under" {
  set_time_limit(120s)
  tab = open_with("TUT_1=Użyj przycisku B.\nTUT_2=Użyj przycisku X.")
  for step in ["PlayStation", "Reword"] { tab.click(step) }
  tab.type("Your wording", "Zrób unik kółkiem.")
  tab.click("Use this wording")
  add_lead_in(tab, "użyj", "genitive")
  for step in ["Review", "TUT_2", "Reword"] { tab.click(step) }
  tab.type("Your wording", "Przeładuj kwadratem.")
  tab.click("Use this wording")
  expect tab.texts(css("td .badge")) == ["Approved", "Approved"]
  for step in ["Words", "Remove the lead-in „użyj”", "Review"] { tab.click(step) }
  expect tab.texts(css("td .badge")) == ["Approved", "Needs a choice"]
}

test "she can reword two pictures as one, though not as an unlisted one, and it's exported so" {
  set_time_limit(120s)
  tab = open_with(`TUT_1=Naciśnij <sprite name="xbox_x"> lub <sprite name="xbox_y">.`)
  list_picture(tab, "Xbox (old)", "przycisk X", `<sprite name="xbox_x">`)
  list_picture(tab, "Xbox (old)", "przycisk Y", `<sprite name="xbox_y">`)
  list_picture(tab, "PC", "klawisz E", `<sprite name="key_e">`)
  for step in ["Review", "Reword"] { tab.click(step) }
  expect status(tab) == "Shared button"
  tab.type("Your wording", `Naciśnij <sprite name="key_q">.`)
  expect tab.is_disabled("Use this wording")
  expect tab.has_text(css("#inspector form"), "Only listed pictures may come or go.")
  tab.type("Your wording", `Naciśnij <sprite name="key_e">.`)
  tab.click("Use this wording")
  expect status(tab) == "Approved"
  for step in ["Export", "Download strings.pc.txt"] { tab.click(step) }
  expect tab.downloads()[0].text() == `TUT_1=Naciśnij <sprite name="key_e">.`
}

test "beside a stray quote, she can reword a cell of several lines with a break, but no other" {
  set_time_limit(120s)
  tab = open_with("TUT_1\tKarczma \"Pod Dębem\"\nTUT_2\t\"Uwaga!\nNaciśnij przycisk B.\"")
  for line in ["TUT_1", "TUT_2"] {
    for step in [line, "Reword"] { tab.click(step) }
    tab.type("Your wording", "")
    tab.paste("Your wording", "\"Unik\":\nShift")
    expect tab.is_disabled("Use this wording") == (line == "TUT_1")
  }

  for step in ["Use this wording", "Export", "Download strings.pc.tsv"] { tab.click(step) }
  expect tab.downloads()[0].text()
    == "TUT_1\tKarczma \"Pod Dębem\"\nTUT_2\t\"\"\"Unik\"\":\nShift\""
}
