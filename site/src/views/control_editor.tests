import test_tabs { BrowserTab, css, open_tab }
import ./helpers { fill, list_picture, open_with, prompt, status }

with test_tabs

fn add_name(tab: BrowserTab, control: Str, name: Str) {
  for step in ["Words", control] { tab.click(step) }
  tab.type("What else the game calls it", name)
  tab.click("Add the name")
}

test "an other name is found in its suggested cases, and warned of in another column" {
  tab = open_with("id,pl,note\nTUT_1,Naciśnij przycisk RT.,Strzelaj przyciskiem RT")
  add_name(tab, "prawy spust", "przycisk RT")
  expect tab.value("Locative of przycisk RT") == "przycisku RT"
  expect tab.count(css(".other-names .text-cell")) == 6
  tab.click("Review")
  expect prompt(tab) == "Naciśnij lewy przycisk myszy."
  tab.click("Strings")
  expect tab.texts(css(".other-columns li")) == ["note: 1 row, starting with TUT_1"]
  tab.click("Undo")
  expect tab.count(css(".other-columns li")) == 0
}

test "an unknown noun's cases are left to her, and she can fill them in" {
  tab = open_with("TUT_1=Steruj joystickiem.")
  add_name(tab, "prawa gałka", "joystick")
  expect tab.texts(css("small.warning")) == ["5 cases missing", "5 cases missing"]
  fill(tab, "Instrumental of joystick", "joystickiem")
  expect tab.value("Instrumental") == "prawą gałką"
  expect tab.texts(css("small.warning")) == ["4 cases missing", "4 cases missing"]
  tab.click("Review")
  expect tab.texts(css(".choices strong")).has("myszą")
}

test "a removed name is no longer found, and the others still are" {
  tab = open_with("TUT_1=Wychyl prawy drążek.\nTUT_2=Użyj prawej gałki analogowej.")
  for step in ["Words", "prawa gałka", "Remove prawy drążek", "Review"] { tab.click(step) }
  expect status(tab) == "Needs a look"
  expect tab.texts(css("td .new-text")) == ["Wychyl prawy drążek.", "Użyj myszy."]
  tab.click("Undo")
  expect prompt(tab) == "Porusz myszą."
}

test "an other name can't be added again, and only an old control has any" {
  tab = open_tab("/")
  for step in ["Words", "lewa gałka"] { tab.click(step) }
  expect tab.texts(css(".other-names [aria-expanded]"))
    == ["lewy drążek", "lewy drążek analogowy", "lewa gałka analogowa"]
  for field in ["What else the game calls it", "Another control"] { tab.type(field, "Lewy drążek") }
  expect tab.is_disabled("Already its name") and tab.is_disabled("Already listed")
  tab.click("PC")
  expect tab.count(css(".other-names")) == 0
}

test "a line says which picture is missing, is ready once she gives it, and waits again after Undo" {
  set_time_limit(120s)
  tab = open_with(`TUT_1=Naciśnij <sprite name="xbox_a">, aby skoczyć.`)
  list_picture(tab, "Xbox (old)", "przycisk A", `<sprite name="xbox_a">`)
  for step in ["Review", "Switch"] { tab.click(step) }
  expect status(tab) == "Not mapped"
  expect tab.is_visible("„przycisk B” has no picture yet. Add it under Words.")
  list_picture(tab, "Switch", "przycisk B", "<sprite=41>")
  tab.click("Review")
  expect status(tab) == "Rewritten" and prompt(tab) == "Naciśnij <sprite=41>, aby skoczyć."
  expect tab.has_text(css(".mention"), "Jump · Picture")
  tab.click("Undo")
  expect status(tab) == "Not mapped"
}

test "a picture is optional, and one that can't be used is refused with the reason" {
  set_time_limit(120s)
  tab = open_tab("/")
  tab.click("Words")
  expect tab.value("Picture") == "" and tab.count(css(".missing")) == 0
  list_picture(tab, "Xbox (old)", "przycisk B", "<b_pad>")
  list_picture(tab, "Xbox (old)", "przycisk A", "<a_pad>")
  for (text, reason) in [
    ("<b_pad>", "„przycisk B” already has it."),
    ("[A]", "It's a control's symbol"),
    (`<sprite={0}>`, "It is or holds a variable"),
    ("xbox_a", "The page can find only whole tags"),
  ] {
    fill(tab, "Picture", text)
    expect tab.has_text(css("article .alert"), "„{text}” wasn't saved as the picture. {reason}")
    expect tab.value("Picture") == "<a_pad>"
  }

  fill(tab, "Nominative", "przycisk Z")
  expect tab.value("Picture") == "<a_pad>" and tab.count(css("article .alert")) == 0
  fill(tab, "Picture", "")
  tab.reload()
  tab.click("Words")
  expect tab.value("Picture") == ""
}
