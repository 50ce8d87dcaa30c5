import test_tabs { BrowserTab, css, open_tab }
import ./helpers { fill, open_with, prompt, status }

with test_tabs

fn add_name(tab: BrowserTab, control: Str, name: Str) {
  for step in ["Words", control] { tab.click(step) }
  tab.type("What else the game calls it", name)
  tab.click("Add the name")
}

test "an other name is found in its suggested cases, and warned of in another column" {
  tab = open_with("id,pl,note\nTUT_1,Naciśnij przycisk RT.,Strzelaj przyciskiem RT")
  add_name(tab, "prawy spust", "przycisk RT")
  expect tab.value("Locative of przycisk RT") == "przycisku RT"
  expect tab.count(css(".other-names .text-cell")) == 6
  tab.click("Review")
  expect prompt(tab) == "Naciśnij lewy przycisk myszy."
  tab.click("Strings")
  expect tab.texts(css(".other-columns li")) == ["note: 1 row, starting with TUT_1"]
  tab.click("Undo")
  expect tab.count(css(".other-columns li")) == 0
}

test "an unknown noun's cases are left to her, and she can fill them in" {
  tab = open_with("TUT_1=Steruj joystickiem.")
  add_name(tab, "prawa gałka", "joystick")
  expect tab.texts(css("small.warning")) == ["5 cases missing", "5 cases missing"]
  fill(tab, "Instrumental of joystick", "joystickiem")
  expect tab.value("Instrumental") == "prawą gałką"
  expect tab.texts(css("small.warning")) == ["4 cases missing", "4 cases missing"]
  tab.click("Review")
  expect tab.texts(css(".choices strong")).has("myszą")
}

test "a removed name is no longer found, and the others still are" {
  tab = open_with("TUT_1=Wychyl prawy drążek.\nTUT_2=Użyj prawej gałki analogowej.")
  for step in ["Words", "prawa gałka", "Remove prawy drążek", "Review"] { tab.click(step) }
  expect status(tab) == "Needs a look"
  expect tab.texts(css("td .new-text")) == ["Wychyl prawy drążek.", "Użyj myszy."]
  tab.click("Undo")
  expect prompt(tab) == "Porusz myszą."
}

test "an other name can't be added again, and only an old control has any" {
  tab = open_tab("/")
  for step in ["Words", "lewa gałka"] { tab.click(step) }
  expect tab.texts(css(".other-names [aria-expanded]"))
    == ["lewy drążek", "lewy drążek analogowy", "lewa gałka analogowa"]
  for field in ["What else the game calls it", "Another control"] { tab.type(field, "Lewy drążek") }
  expect tab.is_disabled("Already its name") and tab.is_disabled("Already listed")
  tab.click("PC")
  expect tab.count(css(".other-names")) == 0
}
