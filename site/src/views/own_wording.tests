import test_tabs { css, open_tab }
import ./helpers { open_with, progress, prompt, status }

with test_tabs

test "a shared button can be approved, and the approval withdrawn" {
  tab = open_tab("/")
  tab.click("TUT_LOOT")
  tab.click("Approve as shown")
  expect status(tab) == "Approved" and progress(tab) == "16 of 18 lines ready"
  tab.click("Withdraw approval")
  expect status(tab) == "Shared button"
  tab.click("HINT_CLIMB")
  expect not tab.is_visible("Approve as shown")
  tab.click("Reword")
  expect tab.is_visible("A mention that isn't settled still has its old name below.")
}

test "her wording is refused until it has the placeholders" {
  tab = open_tab("/")
  tab.click("TUT_SHOOT")
  tab.click("Reword")
  tab.type("Your wording", "Strzał: <b>LPM</b>")
  expect tab.is_visible("Keep exactly these placeholders, in this order: <b> </b> %d")
  expect tab.is_disabled("Use this wording")
  tab.type("Your wording", "Strzał: <b>LPM</b> (%d)")
  tab.click("Use this wording")
  expect prompt(tab) == "Strzał: <b>LPM</b> (%d)"
}

test "half-typed wording doesn't follow her to another line or platform" {
  tab = open_tab("/")
  tab.click("Reword")
  tab.type("Your wording", "W połowie")
  tab.click(each("TUT_JUMP", "Switch"))
  expect tab.count(css("textarea")) == 0 and not tab.screen().contains("W połowie")
}

test "an approved line waits again once its mapping has changed" {
  tab = open_tab("/")
  for step in ["TUT_LOOT", "Approve as shown", "Actions"] { tab.click(step) }
  tab.type("Reload on PC", "klawisz R")
  for step in ["Review", "TUT_LOOT"] { tab.click(step) }
  expect status(tab) == "Needs a look" and tab.has_text(css("#inspector"), "no longer applies")
  tab.click("Withdraw approval")
  expect status(tab) == "Rewritten"
}

test "wording that's blank, or that would break the table, is refused" {
  tab = open_with("ONE=Skacz przyciskiem A")
  tab.click("Reword")
  expect not tab.is_disabled("Use this wording")
  tab.type("Your wording", "")
  tab.paste("Your wording", each(" ", "Skacz\nTWO=spacją"))
  expect tab.is_disabled("Use this wording")
}
