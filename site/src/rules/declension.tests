fn cases(name: Str) -> Text? { (try decline(name)).values().join(", ") }

test "a label after the noun stays as it is" {
  expect cases("klawisz E")
    == "klawisz E, klawisza E, klawiszowi E, klawisz E, klawiszem E, klawiszu E"
}

test "an adjective agrees with its noun, on either side of it" {
  expect cases("lewa gałka")
    == "lewa gałka, lewej gałki, lewej gałce, lewą gałkę, lewą gałką, lewej gałce"
  expect decline("panel dotykowy")?.get(:genitive) == "panelu dotykowego"
  expect decline("Lewy przycisk myszy")?.get(:instrumental) == "lewym przyciskiem myszy"
}

test "nothing is suggested for a name without a known noun" {
  expect decline(each("", "lewy", "wajcha", "duży przycisk")) is none
}

test "an adjective that it can't decline isn't left in the nominative" {
  expect decline(each("klawisze kierunkowe", "spust adaptacyjny", "klawisz funkcyjny F1")) is none
}

// A noun, with how an adjective ends beside it in the nominative and the instrumental.
table Noun | text: Str  | nominative: Str | instrumental: Str | used: Str {
  button   | "przycisk" | "y"             | "ym"              | "przyciskiem"
  arrow    | "strzałka" | "a"             | "ą"               | "strzałką"
  mouse    | "mysz"     | "a"             | "ą"               | "myszą"
  wheel    | "kółko"    | "e"             | "ym"              | "kółkiem"
  keys     | "klawisze" | "e"             | "ymi"             | "klawiszami"
}

test "a name with adjectives after its noun is declined whole, or not at all" {
  noun = each(Noun.all)
  stems = each("boczn", "zielon", "boczn zielon", "zielon boczn").words().list()
  label = each("", " F1", " myszy")
  name = "{noun.text} {stems.map(stem => "{stem}{noun.nominative}").join(" ")}{label}"
  if decline(name) is some(forms) {
    expect forms[:instrumental]
      == "{noun.used} {stems.map(stem => "{stem}{noun.instrumental}").join(" ")}{label}"
  } else {
    expect name.contains("zielon") or noun.nominative == "e"
  }
}

test "a label or another noun after the first stays as it is" {
  (noun, rest) = each(
    (Noun.button, "zasilania"),
    (Noun.button, "myszy"),
    (Noun.button, "Play"),
    (Noun.arrow, "mapy"),
    (Noun.arrow, "w górę"),
    (Noun.arrow, "na dole"),
    (Noun.wheel, "myszy"),
    (Noun.keys, "WASD"),
  )
  expect decline("{noun.text} {rest}")?.get(:instrumental) == "{noun.used} {rest}"
}
