// A small game to try the page on. It was written for Xbox, and each of its new platforms has a
// different trap: Switch swaps A with B, PlayStation has nouns of its own, and PC puts two actions
// on one key.
import ./presets { Preset }
import ./setup { Action, Id, Platform, Setup }

// The controls are given by their symbols.
table Job  | label: Str | scope: Str | xbox: Str | pc: Str  | playstation: Str | switch: Str {
  walk     | "Walk"     | ""         | "LS"      | "WASD"   | "L"              | "LS"
  look     | "Look"     | ""         | "RS"      | "Mysz"   | "R"              | "RS"
  jump     | "Jump"     | ""         | "A"       | "Spacja" | "✕"              | "B"
  dodge    | "Dodge"    | ""         | "B"       | "Shift"  | "○"              | "A"
  reload   | "Reload"   | ""         | "X"       | "E"      | "□"              | "Y"
  interact | "Interact" | ""         | "Y"       | "E"      | "△"              | "X"
  aim      | "Aim"      | ""         | "LT"      | "PPM"    | "L2"             | "ZL"
  shoot    | "Shoot"    | ""         | "RT"      | "LPM"    | "R2"             | "ZR"
  map      | "Map"      | ""         | "❐"       | "M"      | "▭"              | "⊖"
  confirm  | "Confirm"  | "MENU_"    | "A"       | "Enter"  | "✕"              | "A"
  back     | "Back"     | "MENU_"    | "B"       | "Esc"    | "○"              | "B"
}

pub const game = new_game()

pub const strings: Str = embed "sample.tsv"

fn new_game() -> Setup {
  var setup = presets.new_setup(:xbox)
  for job in Job.all {
    id = setup.new_id()
    old_control = with_symbol(setup.source, job.xbox)
    setup.actions.push(Action {
      id,
      name: job.label,
      old_controls: [old_control],
      scope: job.scope,
    })
  }

  add_target(edit setup, :pc, Job.all.map(job => job.pc))
  add_target(edit setup, :playstation, Job.all.map(job => job.playstation))
  add_target(edit setup, :switch, Job.all.map(job => job.switch))
  setup
}

fn add_target(edit setup: Setup, preset: Preset, symbols: [Str]) {
  var target = presets.new_platform(edit setup, preset)
  for at, action in setup.actions {
    target.bindings[action.id] = with_symbol(target, symbols[at])
  }

  setup.targets.push(target)
}

pub fn with_symbol(platform: Platform, symbol: Str) -> Id {
  platform.controls.first_where(control => control.forms.get(:symbol) == symbol)?.id
    else panic("the preset has a control with that symbol")
}
