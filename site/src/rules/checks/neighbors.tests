import ../helpers { Capitals, Markup, Trial, pc_trial, trial }

// The forms of "z" and "w" that go before a name, as a dictionary gives them.
table Name  | words: Str          | z: Str | w: Str {
  button    | "przycisk Z"        | "z"    | "w"
  space_bar | "spacja"            | "ze"   | "w"
  middle    | "środkowy przycisk" | "ze"   | "w"
  sensor    | "sensor"            | "z"    | "w"
  rail      | "szyna"             | "z"    | "w"
  spool     | "szpula"            | "ze"   | "w"
  pointer   | "wskaźnik"          | "ze"   | "we"
  lever     | "wajcha"            | "z"    | "w"
}

// The sample game, with Jump going from one name to the other on PC, in the instrumental.
fn renaming(old_name: Name, new_name: Name) -> Trial {
  var line = trial("")
  line.setup.source.controls[0].forms[:instrumental] = old_name.words
  line.setup.targets[0].controls[0].forms[:instrumental] = new_name.words
  line
}

test "a line waits just if its preposition doesn't suit the new name" (
  old_name: Name,
  new_name: Name,
  is_z: Bool,
  markup: Markup,
  capitals: Capitals,
) {
  set_time_limit(120s)
  (before, after) = if is_z { (old_name.z, new_name.z) } else { (old_name.w, new_name.w) }
  var line = renaming(old_name, new_name)
  line.line.text = capitals.apply("Bieg {before} {markup.round(old_name.words)}.")
  expect (line.to(:pc).final is none) == (before != after)
}

table Sentence | text: Str              | has_verb: Bool {
  verb_after   | "NAME służy do ruchu." | true
  verb_before  | "Do ruchu służy NAME." | true
  past_adverb  | "NAME znowu działa."   | true
  label        | "NAME: ruch"           | false
  definition   | "NAME to ruch."        | false
  pointed_out  | "Oto NAME."            | false
}

test "a line waits just if a verb's subject changes its number" (
  sentence: Sentence,
  is_left_stick: Bool,
  markup: Markup,
  capitals: Capitals,
) {
  set_time_limit(120s)

  // On PC, the left stick is "klawisze WASD", and the right one is "mysz".
  name = markup.round(if is_left_stick { "lewa gałka" } else { "prawa gałka" })
  line = trial(capitals.apply(sentence.text.replace("NAME", name)))
  expect (line.to(:pc).final is none) == (sentence.has_verb and is_left_stick)
  expect line.to(:playstation).final is not none
}

table Sequel  | text: Str            | is_object: Bool {
  noun        | " wroga."            | true
  label       | " <b>Zapisz</b>."    | true
  past_adverb | " dwa razy ikonę."   | true
  nothing     | "."                  | false
  clause      | ", celując w niebo." | false
  no_comma    | " aby strzelić."     | false
  place       | " w powietrzu."      | false
  conjunction | " i uciekaj."        | false
}

test "a line waits just if its verb would come to have two objects" (
  sequel: Sequel,
  is_symbol: Bool,
  markup: Markup,
  capitals: Capitals,
) {
  set_time_limit(120s)
  name = markup.round(if is_symbol { "LPM" } else { "lewym przyciskiem myszy" })
  line = pc_trial(capitals.apply("Kliknij {name}{sequel.text}"))
  expect (line.to(:playstation).final is none) == sequel.is_object
  expect line.to(:pc).final is not none
}
