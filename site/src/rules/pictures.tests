import ./helpers { Target, Trial, pictured, sprite, trial }
import ./porting { Status }
import ./readings { Gap }
import ./sample

fn status(line: Trial, target: Target) -> Status { line.to(target).status(line.line) }

test "a picture becomes the new control's, and waits where that has none" {
  var line = pictured(`Naciśnij <sprite name="xbox_a">, aby skoczyć.`)
  expect line.to(:pc).final == `Naciśnij <sprite name="key_space">, aby skoczyć.`
  expect line.to(:playstation).final == `Naciśnij <sprite name="ps_cross">, aby skoczyć.`
  expect status(line, :switch) == :gap
  expect line.to(:switch).gaps()
    == [Gap.no_form(sample.with_symbol(line.setup.targets[2], "B"), :picture)]
  line.list(Target.switch, "B", "<sprite=41>")
  expect line.to(:switch).final == "Naciśnij <sprite=41>, aby skoczyć."
}

test "a picture's action goes by its line's identifier, and keeps its own capitals" {
  text = `<sprite name="xbox_a"> WYBIERZ`
  expect pictured(text, id: "MENU_1").to(:pc).final == `<sprite name="key_enter"> WYBIERZ`
  expect pictured(text).to(:pc).final == `<sprite name="key_space"> WYBIERZ`
  var line = pictured("WYCHYL <RS>")
  line.list(none, "RS", "<RS>")
  expect line.to(:pc).final == `PORUSZ <sprite name="mouse">`
}

test "a name or a symbol doesn't become a picture" {
  expect pictured("Naciśnij przycisk A.").to(:pc).final == "Naciśnij spację."
  expect pictured("[A] Skok").to(:pc).final == "[Spacja] Skok"
}

test "a picture's verb changes with it, and a pressed stick needs a look" {
  expect pictured(`Wychyl <sprite name="xbox_rs">, aby się rozejrzeć.`).to(:pc).final
    == `Porusz <sprite name="mouse">, aby się rozejrzeć.`
  expect status(pictured(`Wciśnij <sprite name="xbox_rs">.`), :pc) == :doubt
}

test "a picture can share a button with a name or a picture, and she can then drop one" {
  mixed = pictured(`Naciśnij <sprite name="xbox_x"> lub przycisk Y.`)
  expect mixed.to(:playstation).final == `Naciśnij <sprite name="ps_square"> lub trójkąt.`
  expect status(mixed, :pc) == :clash
  var line = pictured(`Naciśnij <sprite name="xbox_x"> lub <sprite name="xbox_y">.`)
  expect status(line, :pc) == :clash
  line.approve(:pc, `Naciśnij <sprite name="key_e">.`)
  expect status(line, :pc) == :approved and line.to(:pc).final == `Naciśnij <sprite name="key_e">.`
}

test "an unlisted picture needs a look, and its approval lapses once it's listed" {
  expect status(pictured(`Naciśnij <sprite name="XBOX_A">.`), :pc) == :doubt
  var line = pictured(`Naciśnij <sprite name="xbox_b">.`)
  expect status(line, :pc) == :doubt
  line.approve(:pc, copy line.line.text)
  expect status(line, :pc) == :approved
  line.list(none, "B", sprite("xbox_b"))
  expect line.to(:pc).final is none
}

test "a picture with no label in it is found once it's listed" {
  var line = pictured("Naciśnij <sprite=12>.")
  expect status(line, :playstation) == :unchanged
  line.list(none, "LT", "<sprite=12>")
  line.list(Target.playstation, "L2", "<sprite=30>")
  expect line.to(:playstation).final == "Naciśnij <sprite=30>."
}

test "swapped pictures are each replaced once, even if only their capitals differ" {
  (one, other) = each(("<i=1>", "<i=2>"), ("<pad>", "<PAD>"), ("$PAD_L", "$PAD_LT"))
  var line = trial("{one} Skok {other} Unik {one}")
  for platform in [none, some(Target.switch)] {
    line.list(platform, "A", one)
    line.list(platform, "B", other)
  }

  expect line.to(:switch).final == "{other} Skok {one} Unik {other}"
}

test "her wording may add a listed picture, but no other placeholder, and lapses with the picture" {
  var line = pictured("Skacz przyciskiem A, %s.")
  line.approve(:pc, each(`Skacz <sprite name="key_q">, %s.`, `Skacz <sprite name="key_space">.`))
  expect line.to(:pc).final is none
  line.approve(:pc, `Skacz <sprite name="key_space">, %s.`)
  expect status(line, :pc) == :approved
  line.list(Target.pc, "Spacja", "<sprite=1>")
  expect line.to(:pc).final is none
}

test "an approval lapses when the picture that it was given for changes" {
  var line = pictured(`<sprite name="xbox_a"> Skok`)
  line.approve(:pc, "Skok")
  expect line.to(:pc).final == "Skok"
  (platform, symbol) = each((none, "A"), (some(Target.pc), "Spacja"))
  line.list(platform, symbol, "<sprite=1>")
  expect line.to(:pc).final is none
}
