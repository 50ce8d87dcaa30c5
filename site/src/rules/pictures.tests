import ./doubts { Doubt }
import ./grammar { Form }
import ./helpers { Target, Trial, drawn_game, old_name, pc_trial, pictured, sprite, trial }
import ./lexicon { Lexicon }
import ./proposals { propose }
import ./readings { Gap }
import ./sample
import ./setup { Platform }

test "a picture becomes the new control's, and waits where that has none" {
  var line = pictured(`Naciśnij <sprite name="xbox_a">, aby skoczyć.`)
  expect line.to(:pc).final == `Naciśnij <sprite name="key_space">, aby skoczyć.`
  expect line.to(:playstation).final == `Naciśnij <sprite name="ps_cross">, aby skoczyć.`
  expect line.status(:switch) == :gap
  expect line.to(:switch).gaps()
    == [Gap.no_form(sample.with_symbol(line.setup.targets[2], "B"), :picture)]
  line.list(Target.switch, "B", "<sprite=41>")
  expect line.to(:switch).final == "Naciśnij <sprite=41>, aby skoczyć."
}

test "a picture's action goes by its line's identifier, and keeps its own capitals" {
  text = `<sprite name="xbox_a"> WYBIERZ`
  expect pictured(text, id: "MENU_1").to(:pc).final == `<sprite name="key_enter"> WYBIERZ`
  expect pictured(text).to(:pc).final == `<sprite name="key_space"> WYBIERZ`
  var line = pictured("WYCHYL <RS>")
  line.list(none, "RS", "<RS>")
  expect line.to(:pc).final == `PORUSZ <sprite name="mouse">`
}

test "a name or a symbol doesn't become a picture" {
  expect pictured("Naciśnij przycisk A.").to(:pc).final == "Naciśnij spację."
  expect pictured("[A] Skok").to(:pc).final == "[Spacja] Skok"
}

test "a picture's verb changes with it, and a pressed stick needs a look" {
  expect pictured(`Wychyl <sprite name="xbox_rs">, aby się rozejrzeć.`).to(:pc).final
    == `Porusz <sprite name="mouse">, aby się rozejrzeć.`
  expect pictured(`Wciśnij <sprite name="xbox_rs">.`).status(:pc) == :doubt
}

test "a picture can share a button with a name or a picture, and she can then drop one" {
  mixed = pictured(`Naciśnij <sprite name="xbox_x"> lub przycisk Y.`)
  expect mixed.to(:playstation).final == `Naciśnij <sprite name="ps_square"> lub trójkąt.`
  expect mixed.status(:pc) == :clash
  var line = pictured(`Naciśnij <sprite name="xbox_x"> lub <sprite name="xbox_y">.`)
  expect line.status(:pc) == :clash
  line.approve(:pc, `Naciśnij <sprite name="key_e">.`)
  expect line.status(:pc) == :approved and line.to(:pc).final == `Naciśnij <sprite name="key_e">.`
}

test "an unlisted picture needs a look, and its approval lapses once it's listed" {
  expect pictured(`Naciśnij <sprite name="XBOX_A">.`).status(:pc) == :doubt
  var line = pictured(`Naciśnij <sprite name="xbox_b">.`)
  expect line.status(:pc) == :doubt
  line.approve(:pc, copy line.line.text)
  expect line.status(:pc) == :approved
  line.list(none, "B", sprite("xbox_b"))
  expect line.to(:pc).final is none
}

test "a picture with no label in it is found once it's listed" {
  var line = pictured("Naciśnij <sprite=12>.")
  expect line.status(:playstation) == :unchanged
  line.list(none, "LT", "<sprite=12>")
  line.list(Target.playstation, "L2", "<sprite=30>")
  expect line.to(:playstation).final == "Naciśnij <sprite=30>."
}

test "swapped pictures are each replaced once, even if only their capitals differ" {
  (one, other) = each(("<i=1>", "<i=2>"), ("<pad>", "<PAD>"), ("<i=1>", "<i=1><j=2>"))
  var line = trial("{one} Skok {other} Unik {one}")
  for platform in [none, some(Target.switch)] {
    line.list(platform, "A", one)
    line.list(platform, "B", other)
  }

  expect line.to(:switch).final == "{other} Skok {one} Unik {other}"
}

test "her wording may add a listed picture, but no other placeholder, and lapses with the picture" {
  var line = pictured("Skacz przyciskiem A, %s.")
  line.approve(:pc, each(`Skacz <sprite name="key_q">, %s.`, `Skacz <sprite name="key_space">.`))
  expect line.to(:pc).final is none
  line.approve(:pc, `Skacz <sprite name="key_space">, %s.`)
  expect line.status(:pc) == :approved
  line.list(Target.pc, "Spacja", "<sprite=1>")
  expect line.to(:pc).final is none
}

test "an approval lapses when the picture that it was given for changes" {
  var line = pictured(`<sprite name="xbox_a"> Skok`)
  line.approve(:pc, "Skok")
  expect line.to(:pc).final == "Skok"
  (platform, symbol) = each((none, "A"), (some(Target.pc), "Spacja"))
  line.list(platform, symbol, "<sprite=1>")
  expect line.to(:pc).final is none
}

// Words that some rule looks for, round a button that's written as "@".
table Frame         | text: Str {
  alone             | "@"
  object            | "Naciśnij @"
  negated_object    | "NIE POCIĄGAJ @"
  bold_object       | "wychyl <b>@</b>"
  past_a_noun       | "wciśnij przycisk @"
  past_a_word       | "wciśnij też @"
  second_object     | "kliknij @ wroga"
  paired_verbs      | "naciśnij i przytrzymaj @"
  feminine_pronoun  | "@ i przytrzymaj ją"
  masculine_pronoun | "@ i puść go"
  adjective         | "zielony @ służy"
  preposition       | "z @"
  lead_in           | "użyj @"
  half_a_name       | "w lewą i @"
  before_a_label    | "naciśnij @ Skok"
  chord             | "@ + LS"
  beside_a_name     | "@ lub przycisk Y"
  bracketed         | "[@]"
  bracketed_prose   | "[Naciśnij @, aby pominąć]"
  bracketed_chord   | "[LT+@]"
  in_parentheses    | "(@)"
  quoted            | "„@”"
  after_a_letter    | "A @"
  in_a_branch       | `{n, plural, other {@}}`
}

table Joint   | text: Str {
  space       | " "
  comma       | ", "
  full_stop   | ". "
  conjunction | " i "
}

// The place of a control that has an action, among the old ones.
type Button = Int where 0 <= it < 11 and it is not 4 | 5

type Clauses = List<(Frame, Button, Joint)> where it.size <= 3

// Returns the text with each of a platform's pictures as its symbol in square brackets.
fn as_symbols(text: Str, platform: Platform) -> Text {
  var written: Text = text
  for control in platform.controls {
    written = written.replace(control.forms[:picture], "[{control.forms[:symbol]}]")
  }

  written
}

fn expect_same_as_symbols(text: Str, target: Target) {
  var line = Trial { ..trial(text), setup: drawn_game }
  line.setup.add_lead_in("użyj", :genitive)
  for control in drawn_game.source.controls {
    for form in [Form.symbol, :picture] {
      line.setup.add_phrase("zielony {control.forms[form]}", "")
    }
  }

  got = line.to(target)
  line.line.text = as_symbols(text, drawn_game.source)
  wanted = line.to(target)
  platform = drawn_game.targets[Int(target)]
  expect got.final.map(final => as_symbols(final, platform)) == wanted.final
  expect as_symbols(got.draft.join(""), platform) == wanted.draft.join("")
  expect (got.clash, got.doubts.size) == (wanted.clash, wanted.doubts.size)
}

test "in each frame, a picture is treated as its symbol in square brackets is" {
  set_time_limit(120s)
  frame = each(Frame.all)
  target = each(Target.all)
  for symbol in ["A", "RT", "RS"] {
    expect_same_as_symbols(frame.text.replace("@", old_name(symbol, :picture)), target)
  }
}

test "so is each picture in a line of several" (clauses: Clauses, target: Target) {
  set_time_limit(120s)
  var text = ""
  for (frame, button, joint) in clauses {
    text.add(frame.text.replace("@", drawn_game.source.controls[button].forms[:picture]))
    text.add(joint.text)
  }

  expect_same_as_symbols(text, target)
}

test "angle brackets round a picture's tag aren't a tag themselves, so it's ported" {
  expect pictured(`<Puść <sprite name="xbox_a">>`).to(:pc).final
    == `<Puść <sprite name="key_space">>`
}

test "a picture from a PC game takes a second object as its symbol does" {
  var line = pc_trial("Kliknij <lmb> wroga")
  line.list(none, "LPM", "<lmb>")
  line.list(Target.playstation, "R2", "<r2>")
  expect line.to(:playstation).doubts == [Doubt.second_object("wroga")]
}

test "only she can say that a picture is no button, and no phrase is offered for it" {
  var line = pictured(`<sprite name="xbox_a"> to logo`)
  line.decisions.answers[0] = [:ordinary_word]
  expect line.status(each(Target.all)) == :unchanged
  slot = line.to(:pc).slots[0]
  expect propose(slot, 0, line.scan(), line.line.id, line.setup, Lexicon(line.setup)) is none
}

test "a listed picture still takes its own closing tag, so an unlisted one before it waits" {
  line = pictured(`<sprite name="xbox_b"> <sprite name="xbox_a"></sprite>`)
  expect line.to(:pc).doubts == [Doubt.hidden_name(sprite("xbox_b"))]
}

test "a variable that was saved as a picture isn't found, nor in a longer one" {
  var line = pictured(each("Masz $PAD_L.", "Masz $PAD_LT.", "Masz [$PAD_L2]."))
  line.list(none, "LT", "$PAD_L")
  expect line.scan().pieces == trial(line.line.text).scan().pieces
  expect line.status(:pc) == :unchanged
}

test "a picture in square brackets is still found once a control has that symbol" {
  var line = pictured("[F] Skok")
  line.list(none, "A", "[F]")
  line.setup.targets[0].controls[8].set_form(:symbol, "F")
  expect line.to(:pc).final == `<sprite name="key_space"> Skok`
}

test "a picture that two old controls have is left to her" {
  var line = pictured(`<sprite name="xbox_a"> Dalej`)
  line.list(none, "X", sprite("xbox_a"))
  expect line.status(:pc) == :question
}

type Scraps = List<(u8, Bool)> where it.size <= 8

test "whatever stands round them, a ready line has just the new pictures of the old line's" (
  scraps: Scraps,
) {
  set_time_limit(120s)
  signs = ["[", "]", "<", ">", `{`, `}`, "%", "$", "\\", "&", "=", " ", "x", "<b>", "</b>", "Puść "]
  pictures = ["<i=1>", "&#xE001;", "[pad]", "\u{e002}", "<j=2>"]
  var line = trial(""), wanted = List<Int>()
  for at, symbol in ["A", "B", "X", "Y"] {
    line.list(none, symbol, pictures[at])
    line.list(Target.switch, symbol, pictures[at + 1])
  }

  // Switch swaps A with B, and X with Y. The last picture is no old control's.
  for (pick, is_picture) in scraps {
    drawn = Int(pick) % pictures.size
    line.line.text.add(if is_picture { pictures[drawn] } else { signs[Int(pick) % signs.size] })
    if is_picture { wanted.push([2, 1, 4, 3, -1][drawn]) }
  }

  ready = line.to(:switch).final else return
  var found = List<Int>()
  for offset in 0..ready.size {
    if pictures.find_where(picture => ready.bytes[offset..].starts_with(picture)) is some(at) {
      found.push(at)
    }
  }

  expect found == wanted
}

fn refusal_for_a(picture: Str) -> Refusal? {
  game = pictured("").setup
  refusal(picture, game.source.controls[0].id, game.source, Lexicon(game).signs.symbols)
}

test "each kind of picture is accepted, and is ported to each other kind" {
  set_time_limit(120s)
  kinds: List<Text> = [
    `<img src="a.png"/>`,
    "[pad_a]",
    "<sprite=12>",
    `<sprite name="xbox_b">`,
    "<size=150%><sprite=1></size>",
    `\uE001`,
    "&#xE001;",
    "\u{e001}",
    "[img]res://A.png[/img]",
    "<font=pad>A</font>",
  ]
  old_picture = each(kinds)
  expect refusal_for_a(old_picture) is none
  for new_picture in kinds {
    var line = trial("NACIŚNIJ {old_picture}, %s.")
    line.list(none, "A", old_picture)
    line.list(Target.pc, "Spacja", new_picture)
    expect line.to(:pc).final == "NACIŚNIJ {new_picture}, %s."
  }
}

test "prose, broken markup and a space are refused" {
  text = each(
    "xbox_a",
    "przycisk A",
    ",",
    "„",
    `<sprite name="a"`,
    "<a> Skok",
    "[dwa słowa]",
    "[LT+RT]",
    "</b>",
    `\n`,
    `\u00a0`,
    "&nbsp;",
    "<b>&nbsp;</b>",
  )
  expect refusal_for_a(text) == Refusal.not_markup
}

test "a symbol or another control's picture is refused, but not its own, another platform's or none" {
  expect refusal_for_a(each("A", "[A]", "[Spacja]", "✕")) == Refusal.symbol
  expect refusal_for_a(sprite("xbox_x")) == Refusal.taken("przycisk X")
  for text in [sprite("xbox_a"), sprite("key_e"), ""] { expect refusal_for_a(text) is none }
}

test "a picture that is or holds a variable is refused, on any platform" {
  text = each(
    `{name}`,
    `{BUTTON_A}`,
    "%PAD_A%",
    "$pad_a",
    `<sprite={0}>`,
    "<sprite=%d>",
    `<sprite name="{icon}">`,
    "$PAD$",
    "%s",
    "%%",
    "%1",
    "$1",
    `{0}`,
    `{}`,
    `}`,
    `{n, plural, one {`,
    "<b>%s</b>",
  )
  platform = each(sample.game.source, sample.game.targets[0])
  symbols = Lexicon(sample.game).signs.symbols
  expect refusal(text, platform.controls[0].id, platform, symbols) == Refusal.variable
}

test "a variable that was saved as a picture stays in its line" {
  var line = trial(`Witaj, {name}!`)
  line.list(none, "A", `{name}`)
  line.list(Target.pc, "Spacja", "<sprite=1>")
  expect line.to(each(Target.all)).final == `Witaj, {name}!`
}

test "a rewording that dropped a variable waits, though that was saved as a picture" {
  var line = trial(`Naciśnij przycisk B, {hero}.`)
  line.list(Target.switch, "B", `{hero}`)
  line.approve(:pc, "Naciśnij klawisz Shift.")
  expect line.to(:pc).final is none
}

table Variable | text: Str {
  braces       | `{name}`
  numbered     | `{0}`
  percents     | "%PAD%"
  printf       | "%d"
  dollar       | "$pad"
  templated    | `${hp}`
}

table Holder | text: Str {
  bare       | "@"
  tag        | "<sprite=@>"
  attribute  | `<sprite name="@">`
  squared    | "[icon:@]"
  tag_pair   | "[img]@.png[/img]"
}

data Held { variable: Variable, holder: Holder }

fn Held.text(self) -> Text { @holder.text.replace("@", @variable.text) }

type HeldList = List<Held> where 1 <= it.size <= 3

test "whichever of a line's variables were saved as pictures, it's ported as if they weren't" (
  held: HeldList,
  owners: [(Target?, Button); 3],
  target: Target,
) {
  set_time_limit(120s)
  text = "Naciśnij {old_name("A", :picture)}: {held.map(one => one.text()).join(", ")}"
  var line = Trial { ..trial(text), setup: drawn_game }, blank = copy line
  for at, one in held {
    (platform, button) = owners[at]
    listed = if platform is some(new) { drawn_game.targets[Int(new)] } else { drawn_game.source }
    symbol = listed.controls[button].forms[:symbol]
    line.list(platform, symbol, one.text())
    blank.list(platform, symbol, "")
  }

  expect line.to(target) == blank.to(target)
}

test "whatever is saved as a picture, her wording is ready just if it has the same variables" (
  held: HeldList,
  is_kept: [Bool; 3],
  is_reversed: Bool,
) {
  set_time_limit(120s)
  texts = held.map(one => one.text())
  var line = trial("Skacz: {texts.join(", ")}"), kept = List<Text>()
  for at, text in texts {
    line.list(Target.all[at], ["Q", "○", "B"][at], text)
    if is_kept[at] { kept.push(text) }
  }

  if is_reversed { kept.reverse() }
  line.approve(:pc, "Hop: {kept.join(", ")}")
  expect (line.to(:pc).final is not none) == (kept == texts)
}

// A game in which the old B's picture is spelled like a bold tag.
fn tagged(text: Str) -> Trial {
  var line = trial(text, id: "TUT_1")
  line.list(none, "A", "<sprite=12>")
  line.list(none, "B", "<B>")
  line.list(Target.pc, "Spacja", "<sprite=1>")
  line.list(Target.pc, "Shift", "<sprite=2>")
  line
}

test "a tag that's closed stays, though it's spelled like a listed picture" {
  expect tagged("<B>Uwaga</B>").status(each(Target.all)) == :unchanged
  expect tagged("<B> Unik <B>teraz</B>").to(:pc).final == "<sprite=2> Unik <B>teraz</B>"
}

// In each of these, "@" is a picture, and "(" and ")" are a tag that's spelled like it and its
// closing tag.
table Stretch    | text: Str {
  picture        | "@ Unik"
  tagged_text    | "(teraz)"
  nested_tags    | "((już) teraz)"
  after_tags     | "(raz) @"
  italic_picture | "<i>@</i>"
  italic_tags    | "<i>(teraz)</i>"
  bracketed      | "[Naciśnij @]"
  in_a_branch    | `{n, plural, other {(raz) @}}`
}

table Pair  | opening: Str  | closing: Str {
  angled    | "<B>"         | "</B>"
  lower     | "<B>"         | "</b>"
  valued    | "<color=red>" | "</color>"
  squared   | "[pad]"       | "[/pad]"
  with_size | "[img=16]"    | "[/img]"
}

type Stretches = List<Stretch> where it.size <= 4

test "in any run of pictures and tagged text, just the tags that nothing closes are ported" (
  pair: Pair,
  drawn: Stretches,
) {
  set_time_limit(120s)
  text = drawn
    .map(stretch => stretch.text)
    .join(". ")
    .replace("(", pair.opening)
    .replace(")", pair.closing)
  var line = tagged(text.replace("@", pair.opening))
  line.list(none, "B", pair.opening)
  expect line.to(:pc).final == text.replace("@", "<sprite=2>")
}

test "a picture of several tags is ported just if it has both or neither of each pair" {
  parts: List<Text> = ["<i>", "<u>", "<pad>", "</u>", "</i>"]
  from = each(0..=2)
  to = each(3..=5)
  var line = tagged(parts.join(""))
  line.list(none, "B", parts[from..to].join(""))
  if from + to == parts.size {
    expect line.to(:pc).final == "{parts[..from].join("")}<sprite=2>{parts[to..].join("")}"
  } else {
    expect line.doubted_on() == Target.all and line.to(:pc).draft.join("") == line.line.text
  }
}

test "a closed tag stays inside square brackets too" {
  expect tagged("[<sprite=12><B>Dalej</B>]").to(:pc).final == "[<sprite=1><B>Dalej</B>]"
}

test "a picture is still found inside a tag that has its name in other capitals" {
  expect tagged("<b><B></b>").to(:pc).draft.join("") == "<b><sprite=2></b>"
}

test "neither a new picture nor her wording can take a closed tag's place" {
  var line = tagged("<B>Skok: <sprite=12></B>")
  line.list(Target.pc, "Spacja", "<B=2>")
  expect line.to(:pc).final is none
  line.approve(:pc, "Skok: <sprite=2></B>")
  expect line.to(:pc).final is none
  line.approve(:pc, "<B>Skok:</B> <B=2>")
  expect line.status(:pc) == :approved
}

test "a tag in square brackets with a listed picture in it needs a look, and stays as it was" {
  var line = tagged("[hint icon=<sprite=12> button=RT]")
  expect line.doubted_on() == Target.all
  target = each(Target.all)
  line.approve(target, line.to(target).draft.join(""))
  expect line.to(target).final == "[hint icon=<sprite=12> button=RT]"
}

test "an equals sign in the picture itself doesn't make a tag of its brackets" {
  expect tagged("[Naciśnij <sprite=12>]").to(:pc).final == "[Naciśnij <sprite=1>]"
}

test "a tag round a picture makes a tag of their brackets just if it has an equals sign" {
  expect tagged("[Naciśnij <b><sprite=12></b>]").to(:pc).final == "[Naciśnij <b><sprite=1></b>]"
  expect tagged("[Naciśnij <color=red><sprite=12></color>]").status(:pc) == :doubt
}

test "percent signs round a picture aren't a variable" {
  expect tagged("Zdrowie 50% <sprite=12> 100%").to(:pc).final == "Zdrowie 50% <sprite=1> 100%"
}

// What may stand in square brackets beside a picture, and whether it gives them an "=" of their
// own.
table Content | text: Str      | ported: Str    | has_value: Bool {
  word        | "Dalej"        | "Dalej"        | false
  symbol      | "RT"           | "LPM"          | false
  picture     | "<B>"          | "<sprite=2>"   | false
  button      | "[RT]"         | "[LPM]"        | false
  inner_tags  | "[color=red]!" | "[color=red]!" | false
  value       | "button=RT"    | ""             | true
  list        | "keys=[RT]"    | ""             | true
  angled_tag  | "<color=red>"  | ""             | true
}

type Contents = List<(Content, Bool)> where it.size <= 3

test "square brackets round any picture stay, and wait, just if they have an equals sign outside it" (
  contents: Contents,
) {
  set_time_limit(120s)
  picture = each(`<sprite name="a">`, "[pad]", "[img=16]a.png[/img]", `\uE001`, "<i=1><sprite=12>")
  var inside: Text = picture, ported = "<sprite=3>"
  for (content, is_before) in contents {
    inside = if is_before { "{content.text} {inside}" } else { "{inside} {content.text}" }
    ported = if is_before { "{content.ported} {ported}" } else { "{ported} {content.ported}" }
  }

  var line = tagged("[hint {inside}] 2=2")
  line.list(none, "X", picture)
  line.list(Target.pc, "E", "<sprite=3>")
  if contents.any(((content, _)) => content.has_value) {
    expect line.doubted_on() == Target.all and line.to(:pc).draft.join("") == line.line.text
  } else {
    expect line.to(:pc).final == "[hint {ported}] 2=2"
  }
}
