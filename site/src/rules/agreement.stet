// An adjective agrees with its noun's gender, so "zielonym przyciskiem" can't become "zielonym
// spacją". The page doesn't rewrite adjectives, but it knows most of them by their endings.
import ./grammar { Form }
import ./pieces
import ./setup { Control }

type Gender = masculine | feminine | neuter | plural

// Masculine and neuter adjectives end alike in most cases, so they share their rows.
table endings(gender: Gender, form: Form) -> Str {
  _                     | :symbol or :picture          => ""
  :masculine or :neuter | :nominative or :accusative   => "ny wy ty ły ki gi ten sam ne we"
  :masculine or :neuter | :genitive                    => "ego"
  :masculine or :neuter | :dative                      => "emu"
  :masculine or :neuter | _                            => "ym im"
  :feminine             | :nominative                  => "na wa ta sama"
  :feminine             | :accusative or :instrumental => "ą tę"
  :feminine             | _                            => "ej"
  :plural               | _                            => "ne we te ych ich ym ymi imi"
}

// The instrumental gives most genders away: "krzyżykiem", "lewą gałką", "klawiszami". It takes the
// nominative to tell "kółko" from "krzyżyk".
fn gender_of(control: Control) -> Gender? {
  instrumental = first_word(try control.forms.get(:instrumental))
  if instrumental.ends_with("ą") { return :feminine }
  if instrumental.ends_with("mi") { return :plural }
  nominative = first_word(control.name())
  if ["o", "e", "ę", "um"].any(ending => nominative.ends_with(ending)) {
    :neuter
  } else {
    :masculine
  }
}

fn first_word(name: Str) -> Text { pieces.plain(name.cut(' ').0) }

// Whether one of two names is plural, and the other isn't.
pub fn changes_number(old_control: Control, new_control: Control) -> Bool {
  (gender_of(old_control) == :plural) != (gender_of(new_control) == :plural)
}

// Whether a word seems to agree with the old control, when the new one has another gender.
pub fn may_break_adjective(
  word: Str,
  form: Form,
  old_control: Control,
  new_control: Control,
) -> Bool {
  gender = gender_of(old_control) else return false
  gender_of(new_control) != gender
    and endings(gender, form).words().list().any(ending => word.ends_with(ending))
}

// `form` is the case that the pronoun's verb calls for: "puść je", but "nie puszczaj go".
table is_pronoun_of(word: Str, gender: Gender, form: Form) -> Bool {
  "go" | :masculine         | _         => true
  "go" | :neuter            | :genitive => true
  "ją" | :feminine          | _         => true
  "je" | :neuter or :plural | _         => true
  _    | _                  | _         => false
}

pub fn is_pronoun(word: Str) -> Bool {
  Gender.all.any(gender => is_pronoun_of(word, gender, :accusative))
}

// Whether a word is a pronoun of the old control's gender, when the new one has another. If the old
// control's forms don't give its gender, it may have any.
pub fn may_break_pronoun(
  word: Str,
  form: Form,
  old_control: Control,
  new_control: Control,
) -> Bool {
  Gender.all.any(
    gender => is_pronoun_of(word, gender, form)
      and (gender_of(old_control) else gender) == gender
      and gender_of(new_control) != gender
  )
}
