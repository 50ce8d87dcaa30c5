// All that the localizer says about the game and its controllers.
import json { Json }
import unicode
import ./capitals
import ./declension
import ./grammar { Case, Form, Gesture, VerbForm }
import ./placeholders { has_variable }

// An id is never used twice, so a reference to something that was removed finds nothing.
pub type Id = Int

// `takes` is the case of the verb's object.
pub data Verb { key id: Id, takes: Form = :accusative, forms: Map<VerbForm, Text> = Map() }

// Something else that the game calls an old control. It has six cases, and no symbol.
pub data OtherName { forms: Map<Form, Text> = Map() }

pub data Control {
  key id: Id,
  forms: Map<Form, Text> = Map(),
  verbs: Map<Gesture, Id> = Map(),
  other_names: List<OtherName> = [],
}

// `bindings` gives the control for each action.
pub data Platform {
  key id: Id,
  name: Text,
  controls: List<Control> = [],
  bindings: Map<Id, Id> = Map(),
}

// Something that the player can do. An old button often has several jobs, so `scope` can limit an
// action to the lines whose identifiers start with it.
pub data Action { key id: Id, name: Text, old_controls: List<Id> = [], scope: Text = "" }

// Words that put the name after them in one case, as "za pomocą" does.
pub data LeadIn { key id: Id, words: Text = "", form: Case = :genitive }

// Words in which a name is no button, as in "oś Y". `scope` is as for an action.
pub data Phrase { key id: Id, words: Text = "", scope: Text = "" }

// The game was written for `source`, and is being ported to each of the `targets`.
pub data Setup {
  verbs: List<Verb> = [],
  source: Platform = Platform { id: 0, name: "Old controller" },
  targets: List<Platform> = [],
  actions: List<Action> = [],
  lead_ins: List<LeadIn> = [],
  phrases: List<Phrase> = [],
  last_id: Id = 0,
}

pub Verb is Json
pub OtherName is Json
pub Control is Json
pub Platform is Json
pub Action is Json
pub LeadIn is Json
pub Phrase is Json
pub Setup is Json

pub fn Verb.name(self) -> Text { @forms.get(:command) else "unnamed verb" }

pub fn Control.name(self) -> Text {
  @forms.get(:nominative) else (@forms.get(:symbol) else "unnamed control")
}

// A saved project may have a picture that is or holds a variable. That counts as none.
pub fn Control.usable_form(self, form: Form) -> Text? {
  text = try @forms.get(form)
  if form == :picture and has_variable(text) { none } else { text }
}

pub fn OtherName.name(self) -> Text { @forms.get(:nominative) else "unnamed" }

// Returns the main name, and then the others.
pub fn Control.names(self) -> List<Text> { [@name()] + @other_names.map(other => other.name()) }

pub fn Control.is_called(self, name: Str) -> Bool {
  @names().any(known => unicode.equals_no_case(known, name))
}

// Returns the control as if this other name were its main one.
pub fn Control.under_name(self, other_name: Int) -> Control {
  Control { id: @id, forms: @other_names[other_name].forms, verbs: @verbs, other_names: [] }
}

pub fn blank_cases(forms: Map<Form, Text>) -> List<Form> {
  grammar.cases.filter(form => not forms.has(form))
}

// Two controls with one name are one button, as far as a player can tell.
pub fn Control.is_same_button(self, other: Control) -> Bool {
  @id == other.id or unicode.equals_no_case(@name(), other.name())
}

pub fn Platform.control(self, id: Id) -> read Control? {
  @controls.first_where(control => control.id == id)
}

pub fn Platform.control_for(self, action: Id) -> read Control? {
  @control(try @bindings.get(action))
}

pub fn Setup.verb(self, id: Id) -> read Verb? { @verbs.first_where(verb => verb.id == id) }

pub fn Setup.verb_for(self, control: Control, gesture: Gesture) -> read Verb? {
  @verb(try control.verbs.get(gesture))
}

pub fn Setup.action_name(self, id: Id) -> Text {
  @actions.first_where(action => action.id == id)?.name else "a removed action"
}

pub fn Setup.new_id(edit self) -> Id {
  @last_id += 1
  @last_id
}

// Returns the actions that an old control may stand for in a line. Of those whose scope fits the
// line's identifier, the ones with the longest scope win.
pub fn Setup.actions_of(self, old_control: Id, line_id: Str) -> List<Id> {
  fitting = @actions.filter(
    action => action.old_controls.has(old_control) and line_id.starts_with(action.scope)
  )
  longest = fitting.map(action => action.scope.size).max() else return []
  fitting.filter(action => action.scope.size == longest).map(action => action.id)
}

// Changes the source or a target, unless it has been removed.
pub fn Setup.change_platform(edit self, id: Id, make_change: fn(edit Platform)) {
  if @source.id == id { make_change(edit @source) }
  for edit target in @targets {
    if target.id == id { make_change(edit target) }
  }
}

pub fn Platform.change_control(edit self, id: Id, make_change: fn(edit Control)) {
  for edit control in @controls {
    if control.id == id { make_change(edit control) }
  }
}

pub fn Control.set_form(edit self, form: Form, text: Str) { write_form(edit @forms, form, text) }

pub fn OtherName.new(name: Str) -> OtherName {
  var other = OtherName {}
  other.set_form(:nominative, name)
  other
}

pub fn OtherName.set_form(edit self, form: Form, text: Str) {
  write_form(edit @forms, form, text)
  _ = @forms.swap_remove(:symbol)
}

// A form that's left blank is missing, and is never written as an empty word.
fn write_form(edit forms: Map<Form, Text>, form: Form, text: Str) {
  if form == :nominative { suggest_forms(edit forms, text) }
  if text.is_empty() { _ = forms.swap_remove(form) } else { forms[form] = text }
}

// The forms that followed from the old name follow the new one, and any others stay as they are.
fn suggest_forms(edit forms: Map<Form, Text>, new_name: Str) {
  before = suggested_forms(forms.get(:nominative) else "")
  after = suggested_forms(new_name)
  for form in Form.all {
    if forms.get(form) != before.get(form) { continue }
    if after.get(form) is some(text) { forms[form] = text } else { _ = forms.swap_remove(form) }
  }
}

// A label at the end of a name, as in "klawisz Tab", also serves as its symbol.
fn suggested_forms(name: Str) -> Map<Form, Text> {
  var forms = declension.decline(name) else Map<Form, Text>()
  if name.cut_last(' ').1 is some(label) and capitals.starts_upper(label) { forms[:symbol] = label }
  forms
}

pub fn Control.set_verb(edit self, gesture: Gesture, verb: Id?) {
  if verb is some(id) { @verbs[gesture] = id } else { _ = @verbs.swap_remove(gesture) }
}

pub fn Platform.bind(edit self, action: Id, control: Id?) {
  if control is some(id) { @bindings[action] = id } else { _ = @bindings.swap_remove(action) }
}

pub fn Setup.add_verb(edit self) {
  id = @new_id()
  @verbs.push(Verb { id })
}

pub fn Setup.change_verb(edit self, id: Id, make_change: fn(edit Verb)) {
  for edit verb in @verbs {
    if verb.id == id { make_change(edit verb) }
  }
}

pub fn Verb.set_form(edit self, form: VerbForm, word: Str) {
  if word.is_empty() { _ = @forms.swap_remove(form) } else { @forms[form] = word }
}

pub fn Setup.add_action(edit self, old_controls: [Id]) {
  name = unused_name("New action", @actions.map(action => action.name))
  id = @new_id()
  @actions.push(Action { id, name, old_controls })
}

pub fn Setup.change_action(edit self, id: Id, make_change: fn(edit Action)) {
  for edit action in @actions {
    if action.id == id { make_change(edit action) }
  }
}

pub fn Setup.add_lead_in(edit self, words: Str, form: Case) {
  id = @new_id()
  @lead_ins.push(LeadIn { id, words, form })
}

pub fn Setup.add_phrase(edit self, words: Str, scope: Str) {
  id = @new_id()
  @phrases.push(Phrase { id, words, scope })
}

pub fn Setup.change_lead_in(edit self, id: Id, make_change: fn(edit LeadIn)) {
  for edit lead_in in @lead_ins {
    if lead_in.id == id { make_change(edit lead_in) }
  }
}

pub fn Setup.change_phrase(edit self, id: Id, make_change: fn(edit Phrase)) {
  for edit phrase in @phrases {
    if phrase.id == id { make_change(edit phrase) }
  }
}

pub fn Setup.has_entry(self, id: Id) -> Bool {
  @lead_ins.any(lead_in => lead_in.id == id) or @phrases.any(phrase => phrase.id == id)
}

pub fn Setup.remove_entry(edit self, id: Id) {
  @lead_ins.retain(lead_in => lead_in.id != id)
  @phrases.retain(phrase => phrase.id != id)
}

// Returns the name, with a number after it if it's taken.
pub fn unused_name(wanted: Str, taken: [Text]) -> Text {
  var name: Text = wanted, number = 1
  while taken.any(other => unicode.equals_no_case(other, name)) {
    number += 1
    name = "{wanted} {number}"
  }

  name
}

expect unused_name("PC", ["pc", "PC 2"]) == "PC 3"
