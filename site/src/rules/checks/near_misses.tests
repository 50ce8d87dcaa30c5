import ../grammar { Case }
import ../helpers { Capitals, Markup, Target, main_names_trial, old_name, trial }
import ../presets { Preset }

test "a line waits on every platform if its other control has no noun of its own" {
  text = each(
    "Steruj lewą gałką, a celuj prawą.",
    "Przytrzymaj lewy + prawy spust.",
    "Przytrzymaj lewy/prawy spust.",
    "Naciśnij lewy lub <b>prawy spust</b>.",
    "Naciśnij prawy spust, aby użyć lewej ręki.",
  )
  expect trial(text).doubted_on() == Target.all
}

test "a second name, a direction or another sentence doesn't hold a line back" {
  expect trial("Steruj lewą gałką, a celuj prawą gałką.").to(:pc).final
    == "Steruj klawiszami WASD, a celuj myszą."
  expect trial("Wychyl lewą gałkę w prawo.").to(:playstation).final == "Wychyl lewy drążek w prawo."
  expect trial("Steruj lewą gałką. Skręć w prawą uliczkę.").to(:playstation).final
    == "Steruj lewym drążkiem. Skręć w prawą uliczkę."
}

test "the other side's word counts past a semicolon, but not past an exclamation mark" {
  expect trial("Steruj lewą gałką; celuj prawą.").doubted_on() == Target.all
  expect trial("Steruj lewą gałką! Skręć w prawą uliczkę.").to(:pc).final
    == "Steruj klawiszami WASD! Skręć w prawą uliczkę."
}

table Ending  | text: Str  | is_adjective: Bool {
  y           | "y"        | true
  a           | "a"        | true
  e           | "e"        | true
  i           | "i"        | true
  ego         | "ego"      | true
  ej          | "ej"       | true
  emu         | "emu"      | true
  nasal       | "ą"        | true
  decomposed  | "a\u{328}" | true
  ym          | "ym"       | true
  ymi         | "ymi"      | true
  ych         | "ych"      | true
  direction   | "o"        | false
  noun        | "em"       | false
  longer_word | "ica"      | false
}

// Where a word stands, and whether it's then in the name's sentence, outside every placeholder.
table Placing      | text: Str                         | counts: Bool {
  later_clause     | "Oto NAME, a to WORD."            | true
  chord            | "WORD + NAME"                     | true
  slash            | "WORD/NAME"                       | true
  far_before       | "Uwaga! WORD – tak; oto: NAME"    | true
  past_a_decimal   | "NAME, za 1.5 s, WORD"            | true
  past_a_break     | "NAME,\nWORD"                     | true
  in_a_branch      | `NAME, {n, plural, other {WORD}}` | true
  next_sentence    | "Oto NAME. WORD"                  | false
  earlier_sentence | "WORD? Oto NAME"                  | false
  variable         | `NAME, {WORD}`                    | false
  tag              | "NAME, <hand=WORD>"               | false
}

table Sided     | symbol: Str | own_stem: Str | other_stem: Str {
  left_stick    | "LS"        | "lew"         | "praw"
  right_stick   | "RS"        | "praw"        | "lew"
  left_trigger  | "LT"        | "lew"         | "praw"
  right_trigger | "RT"        | "praw"        | "lew"
}

test "a word is quoted just if it's the other side's adjective, loose in the sentence of a name" (
  control: Sided,
  form: Case,
  placing: Placing,
  markup: Markup,
  capitals: Capitals,
  target: Target,
) {
  set_time_limit(120s)
  name = markup.round(capitals.apply(old_name(control.symbol, form)))
  for ending in Ending.all {
    for stem in [control.own_stem, control.other_stem] {
      word = capitals.apply("{stem}{ending.text}")
      line = trial(placing.text.replace("NAME", name).replace("WORD", word))
      if stem == control.other_stem and ending.is_adjective and placing.counts {
        expect line.scan().doubts == [Doubt.other_side(word)] and line.to(target).final is none
      } else {
        expect line.scan().doubts.is_empty()
      }
    }
  }
}

test "only a name that begins with a side has another side" {
  var line = trial(
    each(
      "Celuj RS, a rzuć lewą.",
      "Skacz przyciskiem A, a rzuć lewą.",
      "Strzelaj spustem prawym, a rzuć lewą.",
    )
  )
  line.add_name("RT", "spust prawy")
  expect line.to(:playstation).final is not none
}

test "a button that isn't listed holds its line back" {
  ported =
    trial(each("Kucnij przyciskiem L3", "Naciśnij L3", "Naciśnij [L3]", "NACIŚNIJ L3")).to(:pc)
  expect ported.doubts == [Doubt.unknown_button("L3")] and ported.final is none
}

test "half of a name holds its line back" {
  expect trial("Steruj gałką").to(:pc).doubts == [Doubt.partial_name("gałką")]
  expect trial("Steruj lewą i prawą gałką").to(:pc).doubts == [Doubt.partial_name("lewą")]
}

test "a piece that fails several checks is quoted once, for the first of them" {
  (text, wanted) = each(
    ("Naciśnij Krzyżak", Doubt.unknown_button("Krzyżak")),
    ("Naciśnij Gałkę", Doubt.unknown_button("Gałkę")),
    ("Lewy spust, a potem naciśnij Prawy", Doubt.unknown_button("Prawy")),
    ("Steruj lewą i prawą gałką", Doubt.partial_name("lewą")),
    ("Steruj gałką", Doubt.partial_name("gałką")),
    ("Naciśnij [Rt]", Doubt.hidden_name("[Rt]")),
  )
  expect trial(text).scan().doubts == [wanted]
}

test "a line that names no particular button passes as it is" {
  text = each(
    "Naciśnij dowolny przycisk",
    "NACIŚNIJ I PRZYTRZYMAJ DOWOLNY PRZYCISK",
    "Naciśnij [JUMP]",
    "Podaj lewą rękę",
    "",
  )
  expect trial(text).to(:pc).final == text
}

test "a prompt in square brackets is rewritten, and one that looks like a tag is held back" {
  expect trial("[Wciśnij przycisk A, aby pominąć]").to(:pc).final == "[Wciśnij spację, aby pominąć]"
  tag = each("<Naciśnij przycisk A>", `<sprite name="RT">`)
  expect trial(tag).to(:pc).doubts == [Doubt.hidden_name(tag)]
}

test "a control that isn't listed waits on every platform" {
  text = each("Wychyl lewy drążek, aby iść.", "Użyj krzyżaka, aby wybrać broń.", "UŻYJ KRZYŻAKA!")
  expect main_names_trial(text).doubted_on() == Target.all
}

test "a variable may be named after a control" {
  line = trial(`Wynik: {krzyżak}`)
  expect line.status(each(Target.all)) == :unchanged
}

table ControlNoun | singular: Str | plurals: Str {
  stick           | "drążek"      | "drążki drążków drążkom drążkami drążkach"
  knob            | "gałka"       | "gałki gałek gałkom gałkami gałkach"
  pad             | "krzyżak"     | "krzyżaki krzyżaków krzyżakom krzyżakami krzyżakach"
  trigger         | "spust"       | "spusty spustów spustom spustami spustach"
  bumper          | "bumper"      | "bumpery bumperów bumperom bumperami bumperach"
}

table Setting        | before: Str           | after: Str  | is_own_word: Bool {
  alone              | ""                    | ""          | true
  sentence           | "Teraz "              | ", szybko!" | true
  bold               | "<b>"                 | "</b>"      | true
  branch             | `{n, plural, other {` | `}}`        | true
  angled_prompt      | "<Teraz "             | ">"         | true
  variable           | `{`                   | `}`         | false
  formatted_variable | `{`                   | `, number}` | false
  dollar_variable    | "$"                   | ""          | false
  bracketed_variable | "["                   | "]"         | false
  longer_word        | ""                    | "oszenie"   | false
}

test "a control's noun waits in every case, whichever controls are listed" (
  noun: ControlNoun,
  old_controller: Preset,
  setting: Setting,
  capitals: Capitals,
  target: Target,
) {
  set_time_limit(120s)
  var line = trial("")
  line.setup.source = presets.new_platform(edit line.setup, old_controller)
  singulars = declension.decline(noun.singular) else panic("it's a known noun")
  for word in capitals.apply("{singulars.values().join(" ")} {noun.plurals}").words() {
    line.line.text = "{setting.before}{word}{setting.after}"
    expect line.status(target) == if setting.is_own_word { :doubt } else { :unchanged }
    expect line.to(target).draft.join("").contains(word)
  }
}

table Break      | text: Str {
  lf             | "\n"
  crlf           | "\r\n"
  cr             | "\r"
  padded         | " \n\t"
  vertical_tab   | "\u{b}"
  line_separator | "\u{2028}"
}

test "a line break holds its line back if it's inside a name, and otherwise survives" (
  line_break: Break,
  capitals: Capitals,
  target: Target,
) {
  set_time_limit(120s)
  (text, is_inside) = each(
    ("Skacz przyciskiem|A.", true),
    ("Strzelaj <b>prawym|spustem</b>.", true),
    ("Skacz|przyciskiem A.", false),
    ("Skacz przyciskiem A|teraz.", false),
  )
  line = trial(capitals.apply(text).replace("|", line_break.text))
  if is_inside {
    expect line.status(target) == :doubt
  } else {
    expect line.to(target).final?.contains(line_break.text) == true
  }
}

test "a tab or a no-break space inside a name is no line break" {
  expect trial("Skacz przyciskiem{each("\t", "\u{a0}", "  ")}A").to(:pc).final == "Skacz spacją"
}
