import unicode
import ./grammar { Form }
import ./lexicon { Lexicon }
import ./mentions { Scan }
import ./porting { Approval, Decisions, Line, Ported, Status, port_line }
import ./sample
import ./setup { OtherName, Setup }

pub type Target = pc | playstation | switch

// One line of the sample game, which a test can change and port again.
pub data Trial { line: Line, setup: Setup, decisions: Decisions = Decisions {} }

pub fn trial(text: Str, id: Str = "LINE") -> Trial {
  Trial { line: Line { id, text }, setup: sample.game }
}

// The same game, with only the main name of each control.
pub fn main_names_trial(text: Str) -> Trial {
  var line = trial(text)
  for edit control in line.setup.source.controls { control.other_names.clear() }
  line
}

// The same game, as if it had been written for PC.
pub fn pc_trial(text: Str) -> Trial {
  var line = trial(text)
  pc = sample.game.targets[Int(Target.pc)]
  line.setup.source = pc
  for edit action in line.setup.actions { action.old_controls = [pc.bindings[action.id]] }
  line
}

// The same game, with a picture for every control, such as "<sprite=11>".
pub const drawn_game = with_every_picture(sample.game)

fn with_every_picture(take game: Setup) -> Setup {
  for edit control in game.source.controls { control.set_form(:picture, "<sprite={control.id}>") }
  for edit target in game.targets {
    for edit control in target.controls { control.set_form(:picture, "<sprite={control.id}>") }
  }

  game
}

// Gives a picture to the control that has this symbol, on a new platform or else the old one.
pub fn Trial.list(edit self, target: Target?, symbol: Str, picture: Str) {
  edit platform = if target is some(chosen) { @setup.targets[Int(chosen)] } else { @setup.source }
  id = sample.with_symbol(platform, symbol)
  platform.change_control(id, control => control.set_form(:picture, picture))
}

pub fn sprite(name: Str) -> Text { "<sprite name=\"{name}\">" }

// A tutorial's line, in a game that has pictures for a few controls, and none on Switch.
pub fn pictured(text: Str, id: Str = "TUT_1") -> Trial {
  var line = trial(text, id: id)
  for symbol in ["A", "X", "Y", "RS"] {
    line.list(none, symbol, sprite("xbox_{symbol.lower_ascii()}"))
  }

  for (symbol, name) in [
    ("Spacja", "key_space"), ("Enter", "key_enter"), ("E", "key_e"), ("Mysz", "mouse"),
  ] {
    line.list(Target.pc, symbol, sprite(name))
  }

  for (symbol, name) in [("✕", "ps_cross"), ("□", "ps_square"), ("△", "ps_triangle")] {
    line.list(Target.playstation, symbol, sprite(name))
  }

  line
}

// Gives another name to the old control that has this symbol.
pub fn Trial.add_name(edit self, symbol: Str, name: Str) {
  id = sample.with_symbol(@setup.source, symbol)
  @setup.source.change_control(id, control => control.other_names.push(OtherName(name)))
}

pub fn Trial.scan(self) -> Scan { mentions.scan(@line.text, Lexicon(@setup)) }

pub fn Trial.to(self, target: Target) -> Ported {
  lexicon = Lexicon(@setup)
  scan = mentions.scan(@line.text, lexicon)
  port_line(@line, scan, @decisions, @setup, @setup.targets[Int(target)], lexicon)
}

pub fn Trial.status(self, target: Target) -> Status { @to(target).status(@line) }

// Answers the first open question by picking this wording.
pub fn Trial.choose(edit self, target: Target, name: Str) {
  ported = @to(target)
  for at, slot in ported.slots {
    if slot.wording() is not none { continue }
    choice =
      slot.choices().first_where(offered => offered.wording.name == name) else panic("not offered")
    @decisions.answers[@scan().offset_of(at)] = choice.meanings
    return
  }
}

pub fn Trial.approve(edit self, target: Target, text: Str) {
  approval = Approval(text, @scan(), @to(target).slots)
  @decisions.approvals[@setup.targets[Int(target)].id] = approval
}

// The platforms on which the line shows "Needs a look".
pub fn Trial.doubted_on(self) -> List<Target> {
  Target.all.filter(target => @status(target) == :doubt)
}

// Ways to set a word off, none of which changes what its line means.
pub table Markup | opening: Str     | closing: Str {
  bare           | ""               | ""
  bold           | "<b>"            | "</b>"
  colored        | "[color=red]<i>" | "</i>[/color]"
  quoted         | "„"              | "”"
}

pub fn Markup.round(self, words: Str) -> Text { "{@opening}{words}{@closing}" }

pub type Capitals = as_typed | upper

pub fn Capitals.apply(self, text: Str) -> Text {
  if self == :upper { unicode.upper(text) } else { text }
}

// Returns a form of the sample game's old control that has this symbol.
pub fn old_name(symbol: Str, form: Form) -> Text {
  source = drawn_game.source
  source.control(sample.with_symbol(source, symbol))?.forms.get(form)
    else panic("it has every form")
}
