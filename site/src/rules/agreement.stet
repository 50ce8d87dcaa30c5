// An adjective agrees with its noun's gender, so "zielonym przyciskiem" can't become "zielonym
// spacją". The page doesn't rewrite adjectives, but it knows most of them by their endings.
import ./grammar { Form }
import ./pieces
import ./setup { Control }

// Neuter nouns go with the masculine ones, whose adjectives end alike in most cases.
type Gender = masculine | feminine | plural

table endings(gender: Gender, form: Form) -> Str {
  _          | :symbol                      => ""
  :masculine | :nominative or :accusative   => "ny wy ty ły ki gi ten sam ne we"
  :masculine | :genitive                    => "ego"
  :masculine | :dative                      => "emu"
  :masculine | _                            => "ym im"
  :feminine  | :nominative                  => "na wa ta sama"
  :feminine  | :accusative or :instrumental => "ą tę"
  :feminine  | _                            => "ej"
  :plural    | _                            => "ne we te ych ich ym ymi imi"
}

// The instrumental gives the gender away: "krzyżykiem", "lewą gałką", "klawiszami".
fn gender_of(control: Control) -> Gender? {
  first_word = pieces.plain((try control.forms.get(:instrumental)).cut(' ').0)
  if first_word.ends_with("ą") {
    :feminine
  } else if first_word.ends_with("mi") {
    :plural
  } else {
    :masculine
  }
}

// Whether a word seems to agree with the old control, when the new one has another gender.
pub fn may_break(word: Str, form: Form, old_control: Control, new_control: Control) -> Bool {
  gender = gender_of(old_control) else return false
  gender_of(new_control) != gender
    and endings(gender, form).words().list().any(ending => word.ends_with(ending))
}
