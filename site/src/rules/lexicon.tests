import unicode
import ./presets { Preset }

fn xbox() -> Lexicon { Lexicon(presets.new_setup(:xbox)) }

fn names_in(line: Str) -> List<Text> {
  lexicon = xbox()
  found = lexicon.join_names(pieces.split(line, lexicon.symbols))
  found.filter(piece => piece.kind == :name).map(piece => piece.text)
}

test "the longest name is found, in any case and with any capitals" {
  expect names_in("Przyciskiem A lub [B], potem LEWĄ GAŁKĄ") == ["Przyciskiem A", "B", "LEWĄ GAŁKĄ"]
}

test "a name isn't found inside a word or a placeholder" {
  expect names_in(`ART, RT_1, {RT} <sprite name="A"> %A`).is_empty()
}

test "the word a isn't the A button" { expect names_in("ten przycisk a nie tamten").is_empty() }

test "a no-break space or a separate accent doesn't hide a name" {
  name = each("przycisk\u{a0}A", "lewa\u{328} gałke\u{328}")
  expect names_in("o {name}!") == [name]
}

test "one spelling can be several cases" {
  expect xbox().senses("przycisku A").map(sense => sense.form) == [Form.genitive, :locative]
  expect xbox().senses("lewą gałkę").map(sense => sense.form) == [Form.accusative]
}

test "a spelling could also be any case that was left blank" {
  var game = presets.new_setup(:xbox)
  _ = game.source.controls[0].forms.swap_remove(:dative)
  expect Lexicon(game).senses("przyciskiem A").map(sense => sense.form)
    == [Form.instrumental, :dative]
}

test "a name wins over a shorter one that starts it, whichever is listed first" {
  var game = presets.new_setup(:xbox)
  game.source.controls[each(0, 11)].set_form(:nominative, "przycisk")
  lexicon = Lexicon(game)
  expect lexicon.join_names(pieces.split("przycisk X", lexicon.symbols))
    == [Piece { text: "przycisk X", kind: :name }]
}

test "a symbol is found only with its own capitals" { expect names_in("rt, Rt, RT") == ["RT"] }

test "every form of every control is found in capitals too, bare or in brackets" {
  var game = presets.new_setup(each(Preset.all))
  arrow = presets.new_control(edit game, "strzałka w górę")
  game.source.controls.push(arrow)
  lexicon = Lexicon(game)
  for control in game.source.controls {
    for form, spelling in control.forms {
      name = unicode.upper(spelling)
      line = if form == :symbol { "TERAZ [{name}]!" } else { "TERAZ {name}!" }
      found = lexicon.join_names(pieces.split(line, lexicon.symbols))
      expect found.has(Piece { text: name, kind: :name })
      expect lexicon.senses(name).has(Sense { control: control.id, form, spelling })
    }
  }
}
