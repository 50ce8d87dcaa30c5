import test_tabs { css }
import ./helpers { add_lead_in, add_phrase, open_with, prompt, status, uses }

with test_tabs

test "a mention shows its lead-in, and she can answer otherwise and take that back" {
  set_time_limit(120s)
  tab = open_with("TUT_1=Użyj przycisku Y.")
  add_lead_in(tab, "użyj", "genitive")
  for step in ["Review", "PlayStation"] { tab.click(step) }
  expect prompt(tab) == "Użyj trójkąta."
  expect tab.texts(css(".ruling")) == ["Follows the lead-in „użyj” (genitive)."]
  expect tab.texts(css(".choices strong")) == ["trójkącie"]
  (step, wanted) = each(
    ("Choose trójkącie", "Użyj trójkącie."),
    ("Not a button: przycisku Y", "Użyj przycisku Y."),
  )
  tab.click(step)
  expect prompt(tab) == wanted and tab.count(css(".ruling")) == 0
  tab.click("Change answer for przycisku Y")
  expect prompt(tab) == "Użyj trójkąta." and tab.count(css(".ruling")) == 1
}

test "a mention shows each of its phrases, and she can say that it's a button after all" {
  set_time_limit(120s)
  tab = open_with("DLG_1=Przycisk A w windzie")
  add_phrase(tab, "przycisk A", "DLG_")
  add_phrase(tab, "przycisk A w windzie", "")
  tab.click("Review")
  expect status(tab) == "Unchanged"
  expect tab.texts(css(".ruling")) == [
    "Follows the phrase „przycisk A” (for DLG_) and the phrase „przycisk A w windzie” (for all lines).",
  ]
  tab.click("It's a button: Przycisk A")
  expect status(tab) == "Needs a choice"
  tab.click("Choose Spacja")
  expect prompt(tab) == "Spacja w windzie"
  tab.click("Words")
  expect uses(tab) == ["0 mentions", "0 mentions"]
}

test "she's asked about an X after a number, though a verb comes before it" {
  tab = open_with("TUT_1=NACIŚNIJ 2 X PRZYCISK B")
  expect status(tab) == "Needs a choice" and prompt(tab) == "NACIŚNIJ 2 E / X KLAWISZ SHIFT"
  expect tab.has_text("Choose X", "Not a button")
  for step in ["Choose X", "Export", "Download strings.pc.txt"] { tab.click(step) }
  expect tab.downloads()[0].text() == "TUT_1=NACIŚNIJ 2 X KLAWISZ SHIFT"
}
