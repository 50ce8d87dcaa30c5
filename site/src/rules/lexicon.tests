import unicode
import ./helpers { Target, trial }
import ./presets { Preset }

fn xbox() -> Lexicon { Lexicon(presets.new_setup(:xbox)) }

fn names_in(line: Str) -> List<Text> {
  lexicon = xbox()
  found = lexicon.join_names(pieces.split(line, lexicon.signs))
  found.filter(piece => piece.kind == :name).map(piece => piece.text)
}

test "the longest name is found, in any case and with any capitals" {
  expect names_in("Przyciskiem A lub [B], potem LEWĄ GAŁKĄ") == ["Przyciskiem A", "B", "LEWĄ GAŁKĄ"]
}

test "a name isn't found inside a word or a placeholder" {
  expect names_in(`ART, RT_1, {RT} <sprite name="A"> %A`).is_empty()
}

test "the word a isn't the A button" { expect names_in("ten przycisk a nie tamten").is_empty() }

test "a no-break space or a separate accent doesn't hide a name" {
  name = each("przycisk\u{a0}A", "lewa\u{328} gałke\u{328}")
  expect names_in("o {name}!") == [name]
}

test "one spelling can be several cases" {
  expect xbox().senses("przycisku A").map(sense => sense.form) == [Form.genitive, :locative]
  expect xbox().senses("lewą gałkę").map(sense => sense.form) == [Form.accusative]
}

test "a spelling could also be any case that was left blank" {
  var game = presets.new_setup(:xbox)
  _ = game.source.controls[0].forms.swap_remove(:dative)
  expect Lexicon(game).senses("przyciskiem A").map(sense => sense.form)
    == [Form.instrumental, :dative]
}

test "a name wins over a shorter one that starts it, whichever is listed first" {
  var game = presets.new_setup(:xbox)
  game.source.controls[each(0, 11)].set_form(:nominative, "przycisk")
  lexicon = Lexicon(game)
  expect lexicon.join_names(pieces.split("przycisk X", lexicon.signs))
    == [Piece { text: "przycisk X", kind: :name }]
}

test "a symbol is found only with its own capitals" { expect names_in("rt, Rt, RT") == ["RT"] }

test "every form of every control is found in capitals too, bare or in brackets" {
  var game = presets.new_setup(each(Preset.all))
  arrow = presets.new_control(edit game, "strzałka w górę")
  game.source.controls.push(arrow)
  lexicon = Lexicon(game)
  for control in game.source.controls {
    for form, spelling in control.forms {
      name = unicode.upper(spelling)
      line = if form == :symbol { "TERAZ [{name}]!" } else { "TERAZ {name}!" }
      found = lexicon.join_names(pieces.split(line, lexicon.signs))
      expect found.has(Piece { text: name, kind: :name })
      expect lexicon.senses(name).has(Sense { control: control.id, form, spelling })
    }
  }
}

test "an other name is its control's own, and wins over the symbol inside it" {
  var line = trial("Naciśnij przycisk RT.")
  line.add_name("RT", "przycisk RT")
  expect line.to(:pc).final == "Naciśnij lewy przycisk myszy."
  line.line.text = "POCIĄGNIJ PRZYCISK RT, czyli strzelaj prawym spustem."
  expect line.to(:pc).final
    == "KLIKNIJ LEWYM PRZYCISKIEM MYSZY, czyli strzelaj lewym przyciskiem myszy."
}

test "an other name that's a new control's name is still replaced just once" {
  var line = trial("Skacz kółkiem, unikaj krzyżykiem albo przyciskiem B.")
  line.add_name("A", "kółko")
  line.add_name("B", "krzyżyk")
  expect line.to(:playstation).final == "Skacz krzyżykiem, unikaj kółkiem albo kółkiem."
}

test "an other name's blank cases are its own" {
  var line = trial("")
  line.add_name("LS", "joystick")
  expect Lexicon(line.setup).senses("joystick").size == 6
  expect Lexicon(line.setup).senses("lewą gałką").map(sense => sense.form) == [Form.instrumental]
}

test "a name that two controls have is left to her" {
  var line = trial("Steruj drążkiem.")
  for symbol in ["LS", "RS"] { line.add_name(symbol, "drążek") }
  expect line.status(each(Target.all)) == :question
}
