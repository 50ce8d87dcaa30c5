import test_tabs { css, open_tab }
import ./helpers { fill, open_with, prompt, status }

with test_tabs

test "a shared button is mended by moving one of its actions" {
  tab = open_tab("/")
  tab.click("TUT_LOOT")
  expect tab.is_visible(
    "Reload and Interact now share a button. Move one of them, or reword the line."
  )
  tab.type("Reload on PC", "klawisz R")
  expect prompt(tab) == "Przeładuj kuszę klawiszem R albo otwórz skrzynię klawiszem E."
  expect status(tab) == "Rewritten"
}

test "an action with no control holds its line back" {
  tab = open_tab("/")
  tab.click("TUT_LOOT")
  tab.type("Reload on PC", "Choose…")
  expect status(tab) == "Not mapped" and tab.is_visible("Reload has no control on PC yet.")
  expect prompt(tab) == "Przeładuj kuszę ??? albo otwórz skrzynię klawiszem E."
}

test "a line that names one of two rivals gets a note, and doesn't wait" {
  tab = open_tab("/")
  tab.click("HUD_WELL")
  expect tab.is_visible("On PC, Interact shares its button with Reload.")
  expect status(tab) == "Rewritten"
}

test "a pressed stick is exported only on the platform where she has reworded it" {
  tab = open_with("TUT_RUN=Wciśnij lewą gałkę, aby biec.")
  expect status(tab) == "Needs a look" and prompt(tab) == "Wciśnij klawisze WASD, aby biec."
  expect tab.is_visible(
    "„Wciśnij” with „lewą gałkę” means clicking the stick in, which is a different button from tilting it."
  )
  tab.click("Reword")
  tab.type("Your wording", "Naciśnij klawisz Shift, aby biec.")
  for step in ["Use this wording", "Export", "Download strings.pc.txt"] { tab.click(step) }
  expect tab.downloads()[0].text() == "TUT_RUN=Naciśnij klawisz Shift, aby biec."
  expect tab.texts(css(".held")) == ["1 line waits for you", "1 line waits for you"]
}

test "a line about an unlisted control is exported as it stands once she approves it" {
  tab = open_with("TUT_WEAPON=Użyj krzyżaka, aby wybrać broń.")
  expect status(tab) == "Needs a look"
  expect tab.is_visible(
    "„krzyżaka” seems to name a control that isn't listed, so it hasn't been rewritten."
  )
  for step in ["Approve as shown", "Export", "Download strings.pc.txt"] { tab.click(step) }
  expect tab.downloads()[0].text() == "TUT_WEAPON=Użyj krzyżaka, aby wybrać broń."
  expect tab.count(css(".held")) == 2
}

test "an adjective and a pronoun are quoted, on the platform where the gender changes" {
  tab = open_with("TUT_JUMP=Trzymaj przycisk A wciśnięty, a potem go puść.")
  expect status(tab) == "Needs a look"
    and prompt(tab) == "Trzymaj spację wciśnięty, a potem go puść."
  expect tab.texts(css("#inspector .alert")) == [
    "„wciśnięty” may have to change, since the new name has another gender.",
    "„go” may stand for the old name, and the new one has another gender.",
  ]
  tab.click("PlayStation")
  expect status(tab) == "Rewritten" and tab.count(css("#inspector .alert")) == 0
}

test "a line that waits for a choice says so first, and needs a look once that's made" {
  tab = open_with("TUT_JUMP=Znajdź przycisk A i przytrzymaj go.")
  expect status(tab) == "Needs a choice"
  tab.click("Choose spację")
  expect status(tab) == "Needs a look"
}

test "the second action of a shared button can be unbound, and bound again, from its line" {
  tab = open_tab("/")
  tab.type("Interact on PC", "Choose…")
  expect status(tab) == "Not mapped"
  tab.type("Interact on PC", "klawisz Q")
  expect prompt(tab) == "Przeładuj kuszę klawiszem E albo otwórz skrzynię klawiszem Q."
}

test "half a name, a name in a placeholder and a verb that stands apart are each quoted" {
  tab = open_with("ONE=Steruj gałką. <Naciśnij LB> Pociągnij i przytrzymaj RT.")
  expect tab.texts(css("#inspector .alert")) == [
    "„gałką” is only part of a control's name, so it hasn't been rewritten.",
    "<Naciśnij LB> names a control, but it's a placeholder, so it stays as it is.",
    "„Pociągnij” may go with „RT”, whose new control needs another verb or case.",
  ]
}

test "a line's warnings are about its pieces, then a pressed stick, and then its draft" {
  tab = open_with("TUT_1=Wciśnij lewą gałkę i przytrzymaj ją, gdy widzisz <A> lub krzyżak.")
  expect status(tab) == "Needs a look"
  expect tab.texts(css("#inspector .alert")) == [
    "<A> names a control, but it's a placeholder, so it stays as it is.",
    "„krzyżak” seems to name a control that isn't listed, so it hasn't been rewritten.",
    "„Wciśnij” with „lewą gałkę” means clicking the stick in, which is a different button from tilting it.",
    "„ją” may stand for the old name, and the new one has another gender.",
  ]
}

test "a draft that has gained a placeholder says so, and can't be approved" {
  tab = open_with("ONE=Skacz przyciskiem A")
  for step in ["Words", "PC"] { tab.click(step) }
  fill(tab, "Instrumental", "%spacją")
  tab.click("Review")
  expect tab.texts(css("#inspector .alert"))
    == ["A new word looks like a placeholder, and a line can't gain one. Change it under Words."]
  expect status(tab) == "Needs a look" and not tab.is_visible("Approve as shown")
}

test "a preposition, a subject's verb and a second object are each quoted" {
  tab = open_with("ONE=Lewa gałka działa z przyciskiem A.")
  expect tab.texts(css("#inspector .alert")) == [
    "„działa” may have to change, since only one of the two names is plural.",
    "„z” may need its other form before the new name, as in „z przycisku” and „ze spacji”.",
  ]
  expect explain_doubt(:second_object("wroga"))
    == "„wroga” may be the verb's object, and the new verb takes the button as its object."
}

test "a new symbol that would be read as a tag is quoted" {
  tab = open_with("ONE=[B]Naciśnij [A][/B]")
  tab.click("Switch")
  expect tab.texts(css("#inspector .alert"))
    == ["[B] would be read as a tag here, since [/B] follows it."]
}

test "a picture of a button is exported only on the platform where she has approved it" {
  tab = open_with("TUT_JUMP=Naciśnij <A>, aby skoczyć.")
  tab.click("Switch")
  expect status(tab) == "Needs a look"
  expect tab.texts(css("#inspector .alert"))
    == ["<A> names a control, but it's a placeholder, so it stays as it is."]
  tab.click("Reword")
  tab.type("Your wording", "Naciśnij <B>, aby skoczyć.")
  expect tab.is_visible("Keep exactly these placeholders, in this order: <A>")
  for step in ["Cancel", "Approve as shown", "Export", "Download strings.switch.txt"] {
    tab.click(step)
  }

  expect tab.downloads()[0].text() == "TUT_JUMP=Naciśnij <A>, aby skoczyć."
  expect tab.texts(css(".held")) == ["1 line waits for you", "1 line waits for you"]
}

test "a name with a line break in it waits, and she can put the break back" {
  tab = open_with("id,pl\nTUT_JUMP,\"Naciśnij przycisk\nA, aby skoczyć.\"")
  for platform in ["Switch", "PlayStation", "PC"] {
    tab.click(platform)
    expect status(tab) == "Needs a look"
  }

  expect tab.texts(css("#inspector .alert"))
    == ["„przycisk A” has a line break in it, and the new name has none."]
  tab.click("Reword")
  tab.type("Your wording", "Naciśnij\nspację, aby skoczyć.")
  for step in ["Use this wording", "Export", "Download strings.pc.csv"] { tab.click(step) }
  expect tab.downloads()[0].text() == "id,pl\nTUT_JUMP,\"Naciśnij\nspację, aby skoczyć.\""
  expect tab.count(css(".held")) == 2
}

test "the word for a second control is quoted, and its line is exported once she rewords it" {
  tab = open_with("TUT_1=Steruj lewą gałką, a celuj prawą.")
  expect status(tab) == "Needs a look"
  expect tab.texts(css("#inspector .alert")) == [
    "„prawą” may be a second control that shares the other's noun, and it hasn't been rewritten.",
  ]
  tab.click("Reword")
  tab.type("Your wording", "Steruj klawiszami WASD, a celuj myszą.")
  for step in ["Use this wording", "Export", "Download strings.pc.txt"] { tab.click(step) }
  expect tab.downloads()[0].text() == "TUT_1=Steruj klawiszami WASD, a celuj myszą."
  expect tab.count(css(".held")) == 2
}
