import test_tabs { BrowserTab, css, open_tab, role }
import ./helpers { fill, open_with, progress, prompt, status }

with test_tabs

fn add_control(tab: BrowserTab, name: Str) {
  tab.type("Another control", name)
  tab.click("Add the control")
}

test "a form that she clears holds its lines back, and one that she supplies is used" {
  tab = open_with("ONE=Skacz przyciskiem A")
  for step in ["Words", "PC"] { tab.click(step) }
  fill(tab, "Instrumental", " ")
  expect tab.is_visible("1 case missing")
  tab.click("Review")
  expect tab.is_visible("„spacja” has no instrumental yet. Add it under Words.")

  // This time she leaves the field without pressing Enter.
  for step in ["Words", "PC"] { tab.click(step) }
  tab.type("Instrumental", "klawiszem spacji")
  tab.click("Review")
  expect prompt(tab) == "Skacz klawiszem spacji"
}

test "an unlisted button is found once it's added, with its cases filled in" {
  tab = open_with("ONE=Kucnij przyciskiem L3")
  expect status(tab) == "Needs a look"
  tab.click("Words")
  add_control(tab, "przycisk L3")
  expect tab.texts(css(".example"))[1] == "Użyj przycisku L3."
  tab.click("Review")
  expect tab.is_visible(
    "„przycisk L3” has no action that fits this line. Give it one under Actions."
  )
}

test "a control can't be added twice, and an unknown noun's cases are left to her" {
  tab = open_tab("/")
  tab.click("Words")
  add_control(tab, "wajcha")
  expect tab.is_visible("5 cases missing")
  tab.type("Another control", "Wajcha ")
  expect tab.is_disabled("Already listed")
}

test "a control's verb decides the case of its name" {
  tab = open_with("ONE=Naciśnij przycisk A")
  for step in ["Words", "PC"] { tab.click(step) }
  tab.type("Verb for press", "dotknij")
  tab.click("Review")
  expect prompt(tab) == "Dotknij spacji"
}

test "a removed control leaves its action unbound" {
  tab = open_with("ONE=Naciśnij przycisk A")
  for step in ["Words", "PC", "Remove the control", "Review"] { tab.click(step) }
  expect tab.is_visible("Jump has no control on PC yet.")
}

test "a new platform starts with nothing bound, and can be removed while it's under review" {
  tab = open_with("ONE=Naciśnij przycisk A\nTWO=Nic")
  for step in ["Words", "Add a platform"] { tab.click(step) }
  tab.click(role(:menuitem, "PC"))
  for step in ["Review", "PC 2"] { tab.click(step) }
  expect progress(tab) == "1 of 2 lines ready"
  for step in ["Words", "PC 2", "Remove the platform", "Review"] { tab.click(step) }
  expect progress(tab) == "2 of 2 lines ready"
}

test "each gesture has its own verb, and shows it with the case that it takes" {
  tab = open_with("ONE=Naciśnij przycisk A. Przytrzymaj przycisk A.")
  for step in ["Words", "PC"] { tab.click(step) }
  expect tab.texts(css(".cap"))[..3] == ["Spacja", "Mysz", "LPM"]
  tab.type("Verb for hold", "dotknij")
  expect tab.texts(css(".gestures small")) == ["naciśnij spację", "dotknij spacji", "puść spację"]
  tab.click("Review")
  expect prompt(tab) == "Naciśnij spację. Dotknij spacji."
}

test "a platform can't take another's name, or go without one" {
  tab = open_with("ONE=Skacz przyciskiem A")
  for step in ["Words", "Switch"] { tab.click(step) }
  for name in ["pc", " "] { fill(tab, "Platform's name", name) }
  for step in ["Export", "Download strings.pc-2.txt"] { tab.click(step) }
  expect tab.downloads()[0].text() == "ONE=Skacz przyciskiem B"
}
