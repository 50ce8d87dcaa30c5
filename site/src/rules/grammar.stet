// The little Polish grammar that a button prompt needs.
import json { Json }

// The ways to write a control: its name in six cases, or its symbol or its picture, which never
// change. Nobody addresses a button, so there's no vocative.
pub table Form | label: Str     | question: Str {
  nominative   | "Nominative"   | "kto? co?"
  genitive     | "Genitive"     | "kogo? czego?"
  dative       | "Dative"       | "komu? czemu?"
  accusative   | "Accusative"   | "kogo? co?"
  instrumental | "Instrumental" | "kim? czym?"
  locative     | "Locative"     | "o kim? o czym?"
  symbol       | "Symbol"       | "skrót"
  picture      | "Picture"      | "obrazek"
}

pub fn Form.is_case(self) -> Bool { self is not :symbol | :picture }

pub type Case = Form where it.is_case()

pub const cases: List<Form> = Form.all.filter(form => form.is_case())

pub table VerbForm   | label: Str           | is_noun: Bool {
  command            | "Command"            | false
  ongoing_command    | "Ongoing command"    | false
  infinitive         | "Infinitive"         | false
  ongoing_infinitive | "Ongoing infinitive" | false
  future             | "You will"           | false
  participle         | "While doing"        | false
  noun               | "The act"            | true
  noun_after         | "After the act"      | true
}

// What the player does with a control. Each control has its own verb for each.
pub table Gesture | label: Str {
  press           | "Press"
  hold            | "Hold"
  release         | "Release"
}

pub Form is Json
pub VerbForm is Json
pub Gesture is Json

// Returns the case of a verb's object, given the case that it usually takes. An accusative turns
// genitive after "nie" or a verbal noun: "naciśnij spację", but "nie naciskaj spacji".
pub fn object_case(usual: Form, verb_form: VerbForm, is_negated: Bool) -> Form {
  if usual == :accusative and (is_negated or verb_form.is_noun) { :genitive } else { usual }
}

// Whether a name in this form can be a verb's object. People write "kliknij lewy przycisk" as well
// as "kliknij lewym przyciskiem", so any verb may also take the accusative.
pub fn can_be_object(form: Form, usual: Form, verb_form: VerbForm, is_negated: Bool) -> Bool {
  not form.is_case()
    or form == object_case(usual, verb_form, is_negated)
    or form == object_case(:accusative, verb_form, is_negated)
}

expect object_case(:accusative, :command, false) == :accusative
expect object_case(:accusative, :ongoing_command, true) == :genitive
expect object_case(:accusative, :noun_after, false) == :genitive
expect object_case(:instrumental, :ongoing_command, true) == :instrumental
