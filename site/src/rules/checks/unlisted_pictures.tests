import ../doubts { Doubt }
import ../helpers { Capitals, Target, trial }
import ../presets

test "a picture of a button waits on every platform" {
  text = each(
    "Naciśnij <A>, aby skoczyć.",
    "Naciśnij <sprite=A>.",
    `Naciśnij <sprite name="xbox_a">.`,
    `Naciśnij <img src="xbox_rt.png"/>.`,
    "Naciśnij [Widok].",
  )
  expect trial(text, id: "TUT_JUMP").doubted_on() == Target.all
}

test "a game's other tags and variables aren't pictures" {
  line = trial(
    each(`<b>Uwaga</b>, [name]! Masz {A} <sprite name="coin">.`, "[B]Uwaga[/B]"),
    id: "TUT_COIN",
  )
  expect line.status(each(Target.all)) == :unchanged
  expect trial("Naciśnij [A], aby skoczyć.", id: "TUT_JUMP").to(:switch).final
    == "Naciśnij [B], aby skoczyć."
}

table Label    | text: Str | is_old_button: Bool {
  letter       | "a"       | true
  letters      | "Rt"      | true
  word_in_name | "Widok"   | true
  longer_word  | "Widoki"  | false
  with_digit   | "a1"      | false
  with_accent  | "żA"      | false
  stick_noun   | "lewy"    | false
  new_symbol   | "Zl"      | false
}

table Frame       | text: Str                        | is_tag: Bool {
  angled          | "<LABEL>"                        | true
  value           | "<sprite=LABEL>"                 | true
  file            | `<img src="ui/xbox_LABEL.png"/>` | true
  squared         | "[icon:LABEL]"                   | true
  squared_value   | "[img src=pad-LABEL]"            | true
  closing         | "</LABEL>"                       | false
  squared_closing | "[/LABEL]"                       | false
  paired          | "<LABEL>tu</LABEL>"              | false
  paired_value    | "[url=LABEL]tu[/URL]"            | false
  braces          | `{LABEL}`                        | false
  percent         | "%LABEL%"                        | false
}

table Surroundings | before: Str           | after: Str {
  nothing          | ""                    | ""
  verb             | "Naciśnij "           | ", aby skoczyć."
  in_italics       | "<i>"                 | "</i>"
  in_a_branch      | `{n, plural, other {` | `}}`
  before_its_like  | ""                    | " <LABEL>tu</LABEL> <sprite=coin></sprite>"
  after_its_like   | "<LABEL>tu</LABEL> "  | ""
  beside_a_button  | "[b][B][/b] "         | ""
}

test "a line waits, and quotes a tag, just if that isn't closed and has an old button's label" (
  label: Label,
  frame: Frame,
  surroundings: Surroundings,
  capitals: Capitals,
  target: Target,
) {
  set_time_limit(120s)
  spelled = capitals.apply(label.text)
  tag = frame.text.replace("LABEL", spelled)
  line = trial("{surroundings.before}{tag}{surroundings.after}".replace("LABEL", spelled))
  ported = line.to(target)
  if label.is_old_button and frame.is_tag {
    expect ported.doubts == [Doubt.hidden_name(tag)] and line.status(target) == :doubt
  } else {
    expect ported.final is not none
  }
}

test "the pictures are those of whichever old controls are listed" {
  var line = trial("")
  line.setup.source = presets.new_platform(edit line.setup, :playstation)
  back = presets.new_control(edit line.setup, "duży Przycisk wróć")
  line.setup.source.controls.push(back)
  line.line.text = "<A> [Widok] <ps_l2> <duży> [options] <WRO\u{301}Ć>"
  expect line.scan().doubts
    == ["<ps_l2>", "[options]", "<WRO\u{301}Ć>"].map(tag => Doubt.hidden_name(tag))
}

test "a tag is closed only by one of its own name and brackets, that follows it" {
  text = each("<B> Unik <b>teraz</b>", "</b><B>", "<B>[/B]", "<B></br>", "<Bold><B></>")
  expect trial(text).scan().doubts == [Doubt.hidden_name("<B>")]
}

test "a closing tag may have other capitals, but needs a name" {
  expect trial("<B>Uwaga</b>").status(each(Target.all)) == :unchanged
  expect trial("<B>Uwaga</>").doubted_on() == Target.all
}

test "a bold tag that's never closed may be a picture of B, so its swapped line waits" {
  ported = trial("<b> [B]").to(:switch)
  expect ported.doubts == [Doubt.hidden_name("<b>")] and ported.final is none
  expect ported.draft.join("") == "<b> [A]"
}

test "the word after przycisk in an other name makes a tag a picture" {
  var line = trial("Naciśnij <sprite=start>.")
  expect line.doubted_on().is_empty()
  line.add_name("☰", "przycisk Start")
  expect line.doubted_on() == Target.all
}
