import json
import test_tabs { BrowserTab, css, open_tab }
import ../rules/project { example }
import ./helpers { add_lead_in, add_phrase, fill, open_with, uses }

with test_tabs

fn on_playstation(tab: BrowserTab, part: Literal) -> List<Text> {
  for step in ["Review", "PlayStation"] { tab.click(step) }
  tab.texts(css("td {part}"))
}

test "no project starts with a lead-in or a phrase, and a new one is blank" {
  tab = open_tab("/")
  tab.click("Words")
  expect tab.is_visible("There are no lead-ins yet.")
    and tab.is_visible("There are no phrases yet.")
  for step in ["Add a lead-in", "Add a phrase"] { tab.click(step) }
  expect uses(tab) == ["0 mentions", "0 mentions"] and tab.is_focused("Words of the phrase „”")
}

test "a lead-in counts its mentions, and can be changed, removed and brought back" {
  set_time_limit(120s)
  tab = open_with("TUT_1=Użyj przycisku X i użyj przycisku Y, użyj RT.\nTUT_2=Na przycisku X")
  add_lead_in(tab, "użyj", "genitive")
  expect uses(tab) == ["2 mentions"]
  expect on_playstation(tab, ".new-text")
    == ["Użyj kwadratu i użyj trójkąta, użyj R2.", "Na kwadratu / kwadracie"]
  tab.click("Words")
  tab.type("Case of the lead-in „użyj”", "locative")
  fill(tab, "Words of the lead-in „użyj”", "na")
  expect uses(tab) == ["1 mention"]
  tab.click("Remove the lead-in „na”")
  expect on_playstation(tab, ".badge") == ["Needs a choice", "Needs a choice"]
  tab.click("Undo")
  expect on_playstation(tab, ".new-text")[1] == "Na kwadracie"
}

test "a phrase counts the mentions in the lines that it fits, in a later table too" {
  set_time_limit(120s)
  tab = open_with("DLG_1=A teraz? A potem?\nTUT_1=A teraz?")
  add_phrase(tab, "A", "DLG_")
  expect uses(tab) == ["2 mentions"]
  expect on_playstation(tab, ".badge") == ["Unchanged", "Needs a choice"]
  tab.click("Words")
  fill(tab, "Identifiers for the phrase „A”", "")
  expect uses(tab) == ["3 mentions"]
  tab.click("Strings")
  tab.type("String table", "NEW=A kuku")
  expect on_playstation(tab, ".badge") == ["Unchanged"]
  for step in ["Words", "Remove the phrase „A”"] { tab.click(step) }
  expect on_playstation(tab, ".badge") == ["Needs a choice"]
}

test "lead-ins that are outranked or at odds count nothing" {
  set_time_limit(120s)
  tab = open_with("TUT_1=ZA POMOCĄ PRZYCISKU X")
  add_lead_in(tab, "pomocą", "locative")
  add_lead_in(tab, "za pomocą", "genitive")
  expect uses(tab) == ["0 mentions", "1 mention"]
  add_lead_in(tab, "za pomocą", "locative")
  expect uses(tab) == ["0 mentions", "0 mentions", "0 mentions"]
}

test "an entry leads her to just its lines, until she asks for all or leaves" {
  set_time_limit(120s)
  tab = open_with(
    "ONE=Plan B\nTWO=Oś Y, oś Y\nTHREE=Użyj przycisku B\nFOUR=Odwróć oś Y\nFIVE=[oś Y]"
  )
  add_lead_in(tab, "użyj", "genitive")
  add_phrase(tab, "oś Y", "")
  tab.click("Check 3 mentions of the phrase „oś Y”")
  expect tab.texts(css("td .line-id")) == ["TWO", "FOUR"]
  expect tab.texts(css("#inspector h2")) == ["TWO"] and tab.is_focused(css("#inspector"))
  expect tab.is_visible("These are the lines that the phrase „oś Y” (for all lines) applies to.")
  match each("all", "leave", "undo") {
    "all" => tab.click("Show all lines")
    "leave" => for step in ["Words", "Review"] { tab.click(step) }
    else => for _ in 0..2 { tab.click("Undo") }
  }

  expect tab.count(css("td .line-id")) == 5 and tab.count(css(".checked-entry")) == 0
  for step in ["Words", "Check 1 mention of the lead-in „użyj”", "Switch"] { tab.click(step) }
  expect tab.texts(css("td .line-id")) == ["THREE"]
}

test "she can add to a long list of entries, on a phone too" {
  set_time_limit(120s)
  var game = copy example
  for number in 0..50 { game.setup.add_lead_in("słowo {number}", :genitive) }
  game.setup.add_phrase("plan B", "")
  tab = open_tab("/")
  tab.store(:local, "project", json.encode(game))
  tab.resize(each(390, 1300), 800)
  add_lead_in(tab, "na", "locative")
  expect tab.is_visible("Check 1 mention of the lead-in „na”")
  expect not tab.overflows_horizontally(css("html"))
}
