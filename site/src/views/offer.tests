import test_tabs { BrowserTab, css }
import ./helpers { open_with, prompt, uses }

with test_tabs

fn reach(tab: BrowserTab) -> Text { tab.texts(css(".offer [role=status]")).join("|") }

test "a chosen case is remembered for the other lines, which she can still answer herself" {
  set_time_limit(120s)
  tab = open_with("TUT_1=Użyj przycisku B.\nTUT_2=Użyj przycisku X.\nTUT_3=Użyj przycisku Y.")
  tab.click("PlayStation")
  expect reach(tab) == ""
  tab.click("Choose kółka")
  expect tab.value("Lead-in") == "użyj" and tab.value("Case") == "genitive"
  expect reach(tab) == "It would apply to 2 other mentions."
  expect tab.texts(css("td .badge")) == ["Rewritten", "Needs a choice", "Needs a choice"]
  tab.click("Remember")
  expect reach(tab) == ""
  expect tab.texts(css("td .new-text")) == ["Użyj kółka.", "Użyj kwadratu.", "Użyj trójkąta."]
  for id in ["TUT_2", "TUT_3"] {
    tab.click(id)
    expect tab.texts(css(".ruling")) == ["Follows the lead-in „użyj” (genitive)."]
  }

  tab.click("Choose trójkącie")
  expect prompt(tab) == "Użyj trójkącie." and reach(tab) == "It would apply to 0 other mentions."
  expect tab.is_visible("These words are listed with another case, so neither would apply.")
  tab.click("Words")
  expect uses(tab) == ["1 mention"]
  for step in ["Remove the lead-in „użyj”", "Review"] { tab.click(step) }
  expect tab.texts(css("td .badge")) == ["Rewritten", "Needs a choice", "Rewritten"]
  tab.click("Undo")
  expect tab.texts(css("td .new-text")) == ["Użyj kółka.", "Użyj kwadratu.", "Użyj trójkącie."]
}

test "she can change a lead-in's words and case first, and the count follows" {
  set_time_limit(120s)
  tab = open_with(
    "ONE=Za pomocą przycisku B\nTWO=Za pomocą przycisku X\nTHREE=Z pomocą przycisku Y"
  )
  for step in ["PlayStation", "Choose kółku"] { tab.click(step) }
  expect tab.value("Lead-in") == "pomocą" and reach(tab) == "It would apply to 2 other mentions."
  tab.type("Lead-in", " ")
  expect tab.is_disabled("Remember")
  tab.type("Lead-in", "za pomocą ")
  tab.type("Case", "dative")
  expect reach(tab) == "It would apply to 0 other mentions."
  tab.type("Case", "genitive")
  expect reach(tab) == "It would apply to 1 other mention."
  tab.click("Remember")
  expect tab.is_disabled("Already listed")
  expect tab.texts(css("td .new-text"))
    == ["Za pomocą kółku", "Za pomocą kwadratu", "Z pomocą trójkąta / trójkącie"]
}

test "Not a button is remembered as a phrase, for the identifiers that she gives" {
  set_time_limit(120s)
  tab = open_with("DLG_1=A teraz?\nDLG_2=A potem? A co?\nDLG_3=[A] Dalej\nTUT_1=A to skok")
  tab.click("Choose A")
  expect tab.value("Ordinary phrase") == "A" and reach(tab) == "It would apply to 3 other mentions."
  tab.type("ID starts with", "DLG_")
  expect reach(tab) == "It would apply to 2 other mentions."
  tab.click("Remember")
  expect tab.texts(css("td .badge")) == ["Unchanged", "Unchanged", "Rewritten", "Needs a choice"]
  tab.click("Undo")
  expect tab.texts(css("td .badge"))
    == ["Unchanged", "Needs a choice", "Rewritten", "Needs a choice"]
}

test "a proposal that she has changed doesn't follow her to another line" {
  tab = open_with("ONE=Plan A\nTWO=Plan A")
  for step in ["Choose A", "TWO", "Choose A"] { tab.click(step) }
  tab.type("Ordinary phrase", "plan A")
  tab.click("ONE")
  expect tab.value("Ordinary phrase") == "A"
}
