fn named(name: Str) -> Control {
  var control = Control { id: 1 }
  control.set_form(:nominative, name)
  control
}

expect gender_of(named("przycisk A")) == :masculine
expect gender_of(named("lewa gałka")) == :feminine
expect gender_of(named("kółko")) == :neuter
expect gender_of(named("klawisze WASD")) == :plural

// The page can't decline this one, so it has no instrumental.
expect gender_of(named("wajcha")) is none
