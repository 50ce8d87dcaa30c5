import test_tabs { open_tab }
import ./helpers { fill, open_with, prompt }

with test_tabs

test "a verb of her own is used in the forms that she has given it" {
  tab = open_with("ONE=Naciśnij przycisk A\nTWO=Musisz nacisnąć przycisk A")
  for step in ["Words", "PC", "Add a verb"] { tab.click(step) }
  fill(tab, "Command of unnamed verb", "stuknij")
  tab.type("Case after stuknij", "instrumental")
  tab.type("Verb for press", "stuknij")
  tab.click("Review")
  expect tab.is_visible("The verb „stuknij” has no form for “Infinitive”. Add it under Words.")
  tab.click("ONE")
  expect prompt(tab) == "Stuknij spacją"
}

test "a line waits if its new control's verb has been removed" {
  tab = open_with("ONE=Pociągnij RT")
  for step in ["Words", "Remove kliknij", "Review"] { tab.click(step) }
  expect tab.is_visible("„lewy przycisk myszy” has no verb for “press”. Choose one under Words.")
}

test "a form of several words is refused" {
  tab = open_tab("/")
  tab.click("Words")
  fill(tab, "Command of kliknij", "kliknij w")
  expect tab.is_visible("A verb's form has to be a single word.")
  expect tab.value("Command of kliknij") == "kliknij"
}

test "each verb shows its own forms and case" {
  tab = open_tab("/")
  tab.click("Words")
  expect tab.value("Infinitive of kliknij") == "kliknąć"
  expect tab.value("Case after kliknij") == "instrumental"
  expect tab.value("Case after dotknij") == "genitive"
}
