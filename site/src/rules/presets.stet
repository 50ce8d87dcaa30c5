// Ready-made Polish vocabulary for the usual controllers, which the localizer can then change.
import ./grammar { Form, Gesture, VerbForm }
import ./setup { Control, OtherName, Platform, Setup, Verb }

pub table Preset | label: Str {
  xbox           | "Xbox"
  playstation    | "PlayStation"
  switch         | "Switch"
  pc             | "PC"
  touch          | "Touch screen"
  custom         | "Custom"
}

// The words are in the order of `VerbForm`.
table UsualVerb | takes: Form   | words: Str {
  press         | :accusative   | "naciśnij naciskaj nacisnąć naciskać naciśniesz naciskając naciśnięcie naciśnięciu"
  push          | :accusative   | "wciśnij wciskaj wcisnąć wciskać wciśniesz wciskając wciśnięcie wciśnięciu"
  hold          | :accusative   | "przytrzymaj trzymaj przytrzymać trzymać przytrzymasz trzymając przytrzymanie przytrzymaniu"
  release       | :accusative   | "puść puszczaj puścić puszczać puścisz puszczając puszczenie puszczeniu"
  pull          | :accusative   | "pociągnij pociągaj pociągnąć pociągać pociągniesz pociągając pociągnięcie pociągnięciu"
  tilt          | :accusative   | "wychyl wychylaj wychylić wychylać wychylisz wychylając wychylenie wychyleniu"
  click         | :instrumental | "kliknij klikaj kliknąć klikać klikniesz klikając kliknięcie kliknięciu"
  move          | :instrumental | "porusz poruszaj poruszyć poruszać poruszysz poruszając poruszenie poruszeniu"
  touch         | :genitive     | "dotknij dotykaj dotknąć dotykać dotkniesz dotykając dotknięcie dotknięciu"
}

data Entry { name: Text, symbol: Text, verb: UsualVerb }

fn entry(name: Str, symbol: Str, verb: UsualVerb = :press) -> Entry { Entry { name, symbol, verb } }

// Returns a control such as "przycisk A" for each of the labels.
fn labeled(noun: Str, labels: Str) -> List<Entry> {
  labels.words().list().map(label => entry("{noun} {label}", label))
}

fn entries(preset: Preset) -> List<Entry> {
  match preset {
    :xbox => labeled("przycisk", "A B X Y LB RB") + [
      entry("lewy spust", "LT", verb: :pull), entry("prawy spust", "RT", verb: :pull),
      entry("lewa gałka", "LS", verb: :tilt), entry("prawa gałka", "RS", verb: :tilt),
      entry("przycisk Widok", "❐"), entry("przycisk Menu", "☰"),
    ]
    :playstation => [
      entry("krzyżyk", "✕"),
      entry("kółko", "○"),
      entry("kwadrat", "□"),
      entry("trójkąt", "△"),
      entry("lewy drążek", "L", verb: :tilt),
      entry("prawy drążek", "R", verb: :tilt),
      entry("panel dotykowy", "▭", verb: :touch),
    ] + labeled("przycisk", "L1 R1 L2 R2 OPTIONS")
    :switch => labeled("przycisk", "A B X Y L R ZL ZR") + [
      entry("lewy drążek", "LS", verb: :tilt), entry("prawy drążek", "RS", verb: :tilt),
      entry("przycisk Minus", "⊖"), entry("przycisk Plus", "⊕"),
    ]
    :pc => [
      entry("spacja", "Spacja"),
      entry("mysz", "Mysz", verb: :move),
      entry("lewy przycisk myszy", "LPM", verb: :click),
      entry("prawy przycisk myszy", "PPM", verb: :click),
      entry("klawisze WASD", "WASD"),
    ] + labeled("klawisz", "E R Q M Shift Enter Esc")
    :touch => [
      entry("ikona skoku", "↑", verb: :touch), entry("ikona ataku", "⚔", verb: :touch),
      entry("lewy drążek", "◐", verb: :move), entry("prawy drążek", "◑", verb: :move),
    ]
    :custom => []
  }
}

// What else a game may call a control. Only the old platform needs these.
table other_names(preset: Preset, name: Str) -> List<Text> {
  :xbox | "lewa gałka"  => ["lewy drążek", "lewy drążek analogowy", "lewa gałka analogowa"]
  :xbox | "prawa gałka" => ["prawy drążek", "prawy drążek analogowy", "prawa gałka analogowa"]
  _     | _             => []
}

// Returns a setup with the usual verbs, for a game that was written for this controller.
pub fn new_setup(source: Preset) -> Setup {
  var setup = Setup {}
  for usual in UsualVerb.all {
    words = usual.words.words().list()
    forms = Map.of(VerbForm.all, form => (form, "{words[Int(form)]}"))
    id = setup.new_id()
    setup.verbs.push(Verb { id, takes: usual.takes, forms })
  }

  setup.source = new_platform(edit setup, source)
  for edit control in setup.source.controls {
    control.other_names = other_names(source, control.name()).map(name => OtherName(name))
  }

  setup
}

pub fn new_platform(edit setup: Setup, preset: Preset) -> Platform {
  var platform = Platform { id: setup.new_id(), name: preset.label }
  for listed in entries(preset) {
    var control = new_control(edit setup, listed.name)
    control.forms[:symbol] = listed.symbol
    give_verb(edit control, :press, listed.verb, setup)
    platform.controls.push(control)
  }

  platform
}

// Returns a control with the usual verbs, and with all of its cases if its noun is a known one.
pub fn new_control(edit setup: Setup, name: Str) -> Control {
  var control = Control { id: setup.new_id() }
  control.set_form(:nominative, name)
  give_verb(edit control, :press, :press, setup)
  give_verb(edit control, :hold, :hold, setup)
  give_verb(edit control, :release, :release, setup)
  control
}

// If the localizer has removed the verb, the control goes without.
fn give_verb(edit control: Control, gesture: Gesture, usual: UsualVerb, setup: Setup) {
  verb = setup.verbs.first_where(known => known.name() == usual.words.cut(' ').0) else return
  control.verbs[gesture] = verb.id
}
