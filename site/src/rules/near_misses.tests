import ./helpers { Capitals, Markup, Target, old_name, trial }
import ./grammar { Case }

test "a line waits on every platform if its other control has no noun of its own" {
  text = each(
    "Steruj lewą gałką, a celuj prawą.",
    "Przytrzymaj lewy + prawy spust.",
    "Przytrzymaj lewy/prawy spust.",
    "Naciśnij lewy lub <b>prawy spust</b>.",
    "Naciśnij prawy spust, aby użyć lewej ręki.",
  )
  expect trial(text).doubted_on() == Target.all
}

test "a second name, a direction or another sentence doesn't hold a line back" {
  expect trial("Steruj lewą gałką, a celuj prawą gałką.").to(:pc).final
    == "Steruj klawiszami WASD, a celuj myszą."
  expect trial("Wychyl lewą gałkę w prawo.").to(:playstation).final == "Wychyl lewy drążek w prawo."
  expect trial("Steruj lewą gałką. Skręć w prawą uliczkę.").to(:playstation).final
    == "Steruj lewym drążkiem. Skręć w prawą uliczkę."
}

test "the other side's word counts past a semicolon, but not past an exclamation mark" {
  expect trial("Steruj lewą gałką; celuj prawą.").doubted_on() == Target.all
  expect trial("Steruj lewą gałką! Skręć w prawą uliczkę.").to(:pc).final
    == "Steruj klawiszami WASD! Skręć w prawą uliczkę."
}

table Ending  | text: Str  | is_adjective: Bool {
  y           | "y"        | true
  a           | "a"        | true
  e           | "e"        | true
  i           | "i"        | true
  ego         | "ego"      | true
  ej          | "ej"       | true
  emu         | "emu"      | true
  nasal       | "ą"        | true
  decomposed  | "a\u{328}" | true
  ym          | "ym"       | true
  ymi         | "ymi"      | true
  ych         | "ych"      | true
  direction   | "o"        | false
  noun        | "em"       | false
  longer_word | "ica"      | false
}

// Where a word stands, and whether it's then in the name's sentence, outside every placeholder.
table Placing      | text: Str                         | counts: Bool {
  later_clause     | "Oto NAME, a to WORD."            | true
  chord            | "WORD + NAME"                     | true
  slash            | "WORD/NAME"                       | true
  far_before       | "Uwaga! WORD – tak; oto: NAME"    | true
  past_a_decimal   | "NAME, za 1.5 s, WORD"            | true
  past_a_break     | "NAME,\nWORD"                     | true
  in_a_branch      | `NAME, {n, plural, other {WORD}}` | true
  next_sentence    | "Oto NAME. WORD"                  | false
  earlier_sentence | "WORD? Oto NAME"                  | false
  variable         | `NAME, {WORD}`                    | false
  tag              | "NAME, <hand=WORD>"               | false
}

table Sided     | symbol: Str | own_stem: Str | other_stem: Str {
  left_stick    | "LS"        | "lew"         | "praw"
  right_stick   | "RS"        | "praw"        | "lew"
  left_trigger  | "LT"        | "lew"         | "praw"
  right_trigger | "RT"        | "praw"        | "lew"
}

test "a word is quoted just if it's the other side's adjective, loose in the sentence of a name" (
  control: Sided,
  form: Case,
  placing: Placing,
  markup: Markup,
  capitals: Capitals,
  target: Target,
) {
  set_time_limit(120s)
  name = markup.round(capitals.apply(old_name(control.symbol, form)))
  for ending in Ending.all {
    for stem in [control.own_stem, control.other_stem] {
      word = capitals.apply("{stem}{ending.text}")
      line = trial(placing.text.replace("NAME", name).replace("WORD", word))
      if stem == control.other_stem and ending.is_adjective and placing.counts {
        expect line.scan().doubts == [Doubt.other_side(word)] and line.to(target).final is none
      } else {
        expect line.scan().doubts.is_empty()
      }
    }
  }
}

test "only a name that begins with a side has another side" {
  var line = trial(
    each(
      "Celuj RS, a rzuć lewą.",
      "Skacz przyciskiem A, a rzuć lewą.",
      "Strzelaj spustem prawym, a rzuć lewą.",
    )
  )
  line.add_name("RT", "spust prawy")
  expect line.to(:playstation).final is not none
}
