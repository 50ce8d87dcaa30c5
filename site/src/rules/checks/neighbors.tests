import unicode
import ../grammar { Case }
import ../helpers { Capitals, Markup, Target, Trial, main_names_trial, pc_trial, trial }
import ../setup { OtherName }

test "an adjective after a name holds its line back" {
  text = each(
    "Użyj lewej gałki analogowej, aby się poruszać.",
    "Użyj <b>lewej gałki</b> analogowej, aby iść.",
    "Wychyl lewą gałkę analogową, aby iść.",
  )
  expect main_names_trial(text).doubted_on() == Target.all
}

test "an adjective holds its line back where the new name has another gender" {
  line = trial("Skacz zielonym przyciskiem A")
  expect line.to(:pc).doubts == [Doubt.stale_adjective("zielonym")]
  expect line.to(:playstation).final == "Skacz zielonym krzyżykiem"
  expect trial("Steruj samą <b>lewą gałką</b>").to(:switch).doubts
    == [Doubt.stale_adjective("samą")]
}

test "an adverb after a name doesn't, nor a word past a comma" {
  expect trial("Użyj lewej gałki ponownie.").to(:pc).final == "Użyj klawiszy WASD ponownie."
  expect trial("Steruj lewą gałką, drogą na północ.").to(:pc).final
    == "Steruj klawiszami WASD, drogą na północ."
}

test "a neuter name has another gender than a masculine one" {
  line = trial("Znajdź czerwony przycisk B.")
  expect line.doubted_on() == [Target.playstation]
  expect line.to(:pc).final == "Znajdź czerwony klawisz Shift."
  expect line.to(:switch).final == "Znajdź czerwony przycisk A."
}

// A name of each gender, its pronoun, and an adjective that agrees with it, in the order of `Form`.
table Noun  | words: Str      | pronoun: Str | adjectives: Str {
  masculine | "przycisk Z"    | "go"         | "nowy nowego nowemu nowy nowym nowym"
  feminine  | "lewa strzałka" | "ją"         | "nowa nowej nowej nową nową nowej"
  neuter    | "kółko"         | "je"         | "nowe nowego nowemu nowe nowym nowym"
  plural    | "klawisze IJKL" | "je"         | "nowe nowych nowym nowe nowymi nowych"
}

// The sample game, with Jump going from one name to the other on PC.
fn renaming(old_noun: Noun, new_noun: Noun) -> Trial {
  var line = trial("")
  line.setup.source.controls[0].set_form(:nominative, old_noun.words)
  line.setup.targets[0].controls[0].set_form(:nominative, new_noun.words)
  line
}

fn old_form(line: Trial, form: Form) -> Text {
  line.setup.source.controls[0].forms.get(form) else panic("it's a known noun")
}

table Separator | text: Str    | parts_them: Bool {
  space         | " "          | false
  tag           | " <size=2> " | false
  adverb        | " lekko "    | false
  comma         | ", "         | true
  full_stop     | ". "         | true
  other_word    | " oraz "     | true
}

test "an adjective on either side of a name waits just where the gender changes" (
  form: Case,
  is_after: Bool,
  separator: Separator,
  markup: Markup,
  capitals: Capitals,
) {
  set_time_limit(120s)
  for old_noun in Noun.all {
    for new_noun in Noun.all {
      var line = renaming(old_noun, new_noun)
      name = markup.round(old_form(line, form))
      adjective = old_noun.adjectives.words().list()[Int(form)]
      line.line.text = capitals.apply(
        if is_after {
          "{name}{separator.text}{adjective}"
        } else {
          "{adjective}{separator.text}{name}"
        }
      )
      ported = line.to(:pc)
      if old_noun == new_noun or separator.parts_them {
        expect ported.doubts.is_empty()
      } else {
        expect ported.doubts == [Doubt.stale_adjective(capitals.apply(adjective))]
        expect ported.final is none
      }
    }
  }
}

test "a preposition after a name isn't taken for an adjective" {
  expect trial("Naciśnij przycisk A we właściwej chwili.").to(:pc).final
    == "Naciśnij spację we właściwej chwili."
  expect trial("Lewa gałka na nic się nie zda.").to(:switch).final
    == "Lewy drążek na nic się nie zda."
}

test "a pronoun holds its line back where the name's gender changes" {
  text = each("Naciśnij przycisk A i przytrzymaj go.", "Przytrzymaj przycisk A, a potem go puść.")
  expect trial(text).doubted_on() == [Target.pc]
  expect trial("Naciśnij przycisk B i przytrzymaj go.").doubted_on() == [Target.playstation]
}

test "a pronoun beside a verb that isn't listed is about something else" {
  expect trial("Naciśnij przycisk A, aby go przeskoczyć.").to(:pc).final
    == "Naciśnij spację, aby go przeskoczyć."
}

// Where a pronoun stands, and whether it then follows the name in its sentence, beside a listed
// verb.
table Frame     | text: Str                                        | may_mean_name: Bool {
  after_verb    | "Naciśnij NAME i przytrzymaj PRONOUN."           | true
  before_verb   | "Przytrzymaj NAME, a potem PRONOUN puść."        | true
  past_adverb   | "Przytrzymaj NAME; możesz PRONOUN szybko puścić" | true
  other_verb    | "Naciśnij NAME, aby PRONOUN przeskoczyć."        | false
  past_comma    | "Naciśnij NAME, omiń PRONOUN, puść."             | false
  next_sentence | "Naciśnij NAME! Przytrzymaj PRONOUN."            | false
  earlier       | "Puść PRONOUN i naciśnij NAME."                  | false
}

test "a later pronoun beside a verb waits just if it has the old gender and the new name doesn't" (
  frame: Frame,
  old_noun: Noun,
  markup: Markup,
  capitals: Capitals,
) {
  set_time_limit(120s)
  for new_noun in Noun.all {
    var line = renaming(old_noun, new_noun)
    named = frame.text.replace("NAME", old_form(line, :accusative))
    for pronoun in ["go", "ją", "je"] {
      line.line.text = capitals.apply(named.replace("PRONOUN", markup.round(pronoun)))
      must_wait = frame.may_mean_name and pronoun == old_noun.pronoun and new_noun != old_noun
      ported = line.to(:pc)

      // In capitals, a word of two letters after a verb is also taken for a button's label.
      others = ported.doubts.filter(doubt => doubt != :unknown_button(unicode.upper(pronoun)))
      expected: List<Doubt> = if must_wait { [:stale_pronoun(capitals.apply(pronoun))] } else { [] }
      expect others == expected
      expect (ported.final is none) == not ported.doubts.is_empty()
    }
  }
}

test "go stands for a neuter name after a verb that takes the genitive" {
  var line = renaming(:neuter, :feminine)
  line.line.text = "Naciśnij kółko i nie puszczaj go."
  expect line.to(:pc).doubts == [Doubt.stale_pronoun("go")]
}

test "a pronoun may stand for a symbol" {
  expect trial("Wychyl LS i przytrzymaj ją.").doubted_on() == Target.all
}

test "a pronoun that follows two names is reported once" {
  expect trial("Wychyl lewą gałkę lub prawą gałkę i puść ją.").to(:switch).doubts
    == [Doubt.stale_pronoun("ją")]
}

test "a pronoun is checked even if the old name's forms don't give its gender" {
  var line = trial("Naciśnij przycisk A i przytrzymaj go.")
  line.setup.source.controls[0].set_form(:instrumental, "")
  expect line.doubted_on() == [Target.pc]
}

test "a decimal point doesn't end the sentence before a pronoun" {
  expect trial("Naciśnij przycisk A na 1.5 s i puść go.").doubted_on() == [Target.pc]
}

test "a preposition that the new name would need another form of holds its line back" {
  expect trial("Połącz bieg z przyciskiem A.").doubted_on() == [Target.pc]
  expect pc_trial("Połącz bieg ze spacją.").doubted_on() == [Target.playstation, :switch]
}

test "a singular subject that becomes plural holds its line back" {
  expect trial("Lewa gałka służy do chodzenia.").doubted_on() == [Target.pc]
}

test "a name that becomes its verb's object holds its line back, if the verb has one already" {
  expect pc_trial("Kliknij prawym przyciskiem myszy ikonę, aby ją wybrać.").doubted_on()
    == [Target.playstation, :switch]
}

table Agreeing | text: Str                   | form: Form {
  adjective    | "Steruj ADJECTIVE NAME."    | :instrumental
  pronoun      | "Puść NAME i puść PRONOUN." | :accusative
  subject      | "NAME służy do skakania."   | :nominative
}

test "the words round an other name are checked as if it were the main one" (
  frame: Agreeing,
  main_noun: Noun,
  found_noun: Noun,
) {
  set_time_limit(120s)
  if main_noun == found_noun { return }
  for new_noun in Noun.all {
    var as_main = renaming(found_noun, new_noun), as_other = renaming(main_noun, new_noun)
    as_other.setup.source.controls[0].other_names = [OtherName(found_noun.words)]
    text = frame.text
      .replace("NAME", old_form(as_main, frame.form))
      .replace("ADJECTIVE", found_noun.adjectives.words().list()[Int(frame.form)])
      .replace("PRONOUN", found_noun.pronoun)
    as_main.line.text = text
    as_other.line.text = text
    expect as_other.to(:pc) == as_main.to(:pc)
  }
}

test "a symbol has the gender of its control's main name" {
  var line = trial("Naciśnij A i przytrzymaj go.")
  line.add_name("A", "dolna strzałka")
  expect line.doubted_on() == [Target.pc]
}

// The forms of "z" and "w" that go before a name, as a dictionary gives them.
table Name  | words: Str          | z: Str | w: Str {
  button    | "przycisk Z"        | "z"    | "w"
  space_bar | "spacja"            | "ze"   | "w"
  middle    | "środkowy przycisk" | "ze"   | "w"
  sensor    | "sensor"            | "z"    | "w"
  rail      | "szyna"             | "z"    | "w"
  spool     | "szpula"            | "ze"   | "w"
  pointer   | "wskaźnik"          | "ze"   | "we"
  lever     | "wajcha"            | "z"    | "w"
}

// The sample game, with Jump going from one name to the other on PC, in the instrumental.
fn respelling(old_name: Name, new_name: Name) -> Trial {
  var line = trial("")
  line.setup.source.controls[0].forms[:instrumental] = old_name.words
  line.setup.targets[0].controls[0].forms[:instrumental] = new_name.words
  line
}

test "a line waits just if its preposition doesn't suit the new name" (
  old_name: Name,
  new_name: Name,
  is_z: Bool,
  markup: Markup,
  capitals: Capitals,
) {
  set_time_limit(120s)
  (before, after) = if is_z { (old_name.z, new_name.z) } else { (old_name.w, new_name.w) }
  var line = respelling(old_name, new_name)
  line.line.text = capitals.apply("Bieg {before} {markup.round(old_name.words)}.")
  expect (line.to(:pc).final is none) == (before != after)
}

table Sentence | text: Str              | has_verb: Bool {
  verb_after   | "NAME służy do ruchu." | true
  verb_before  | "Do ruchu służy NAME." | true
  past_adverb  | "NAME znowu działa."   | true
  label        | "NAME: ruch"           | false
  definition   | "NAME to ruch."        | false
  pointed_out  | "Oto NAME."            | false
}

test "a line waits just if a verb's subject changes its number" (
  sentence: Sentence,
  is_left_stick: Bool,
  markup: Markup,
  capitals: Capitals,
) {
  set_time_limit(120s)

  // On PC, the left stick is "klawisze WASD", and the right one is "mysz".
  name = markup.round(if is_left_stick { "lewa gałka" } else { "prawa gałka" })
  line = trial(capitals.apply(sentence.text.replace("NAME", name)))
  expect (line.to(:pc).final is none) == (sentence.has_verb and is_left_stick)
  expect line.to(:playstation).final is not none
}

table Sequel  | text: Str            | is_object: Bool {
  noun        | " wroga."            | true
  label       | " <b>Zapisz</b>."    | true
  past_adverb | " dwa razy ikonę."   | true
  nothing     | "."                  | false
  clause      | ", celując w niebo." | false
  no_comma    | " aby strzelić."     | false
  place       | " w powietrzu."      | false
  conjunction | " i uciekaj."        | false
}

test "a line waits just if its verb would come to have two objects" (
  sequel: Sequel,
  is_symbol: Bool,
  markup: Markup,
  capitals: Capitals,
) {
  set_time_limit(120s)
  name = markup.round(if is_symbol { "LPM" } else { "lewym przyciskiem myszy" })
  line = pc_trial(capitals.apply("Kliknij {name}{sequel.text}"))
  expect (line.to(:playstation).final is none) == sequel.is_object
  expect line.to(:pc).final is not none
}

test "a new symbol waits just where it would take another's closing tag" {
  line = trial("[B]Naciśnij [A][/B]")
  expect line.to(:switch).doubts == [Doubt.new_tag("B")] and line.to(:switch).final is none
  expect line.to(:playstation).final == "[B]Naciśnij [✕][/B]"
  expect trial("[A] Skok [B]teraz[/B]").to(:switch).final == "[B] Skok [B]teraz[/B]"
}
