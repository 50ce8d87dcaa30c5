// The project that's open, and all that follows from it.
import storage
import extra/undo { History }
import ./rules/lexicon { Lexicon }
import ./rules/mentions
import ./rules/porting { Decisions, Line }
import ./rules/project { Project, example }
import ./rules/sheets { port_all, read_strings, uses_of_entries }
import ./rules/tables/line_ends
import ./rules/tables/other_columns { Warning }
import ./rules/tables/rows { Unreadable }
import ./rules/tables/string_table { StringTable }

var history = History<Project>.new(max_steps: 100)

// The table as it was when she began to type, while she still is.
var typed_over: Text? = none

// Undo mustn't erase what another tab has saved.
live saved = storage.slot("project", example, on.outside_change: @history.clear())

pub live current: Project = @saved.value
pub live was_unreadable = @saved.is_unreadable
pub live setup = @current.setup

live strings_text = @current.strings
live text_column = @current.text_column
live text_heading = @current.text_heading

live parsed = parse(@strings_text, @text_column, @text_heading, @vocabulary)
pub live strings: StringTable? = @parsed.0
pub live strings_problem: Unreadable? = @parsed.1
pub live lines: List<Line> = @strings?.lines else []

pub live vocabulary = Lexicon(@setup)
pub live scans = @lines.map(line => mentions.scan(line.text, @vocabulary))

pub live column_warnings: List<Warning> = if @strings is some(table) {
  other_columns.find(table, @vocabulary)
} else {
  []
}

// Each target's lines, in the order of `setup.targets`.
pub live ported = @setup.targets.map(
  target => port_all(@lines, @scans, @current.decisions, @setup, target, @vocabulary)
)

pub live entry_uses =
  uses_of_entries(@lines, @scans, @current.decisions, @setup, @vocabulary.glossary)

pub live can_undo = @history.can_undo()
pub live can_redo = @history.can_redo()

fn parse(
  text: Str,
  column: Size?,
  heading: Text?,
  lexicon: Lexicon,
) -> (StringTable?, Unreadable?) {
  found = read_strings(text, column, heading, lexicon) catch problem { return (none, problem) }
  (found, none)
}

// Makes a change as one step of Undo, and saves it.
pub fn change(make_change: fn(edit Project)) {
  var next = copy @current
  @history.change(edit next, make_change)
  save(next)
}

pub fn decide(line: Line, make_change: fn(edit Decisions)) {
  change(it => make_change(edit it.decisions.get_or_insert(line, Decisions {})))
}

pub fn step_back() {
  var next = copy @current
  if @history.undo(edit next) { save(next) }
}

pub fn step_forward() {
  var next = copy @current
  if @history.redo(edit next) { save(next) }
}

// Keys that are typed one after another make a single step of Undo.
pub fn type_strings(typed: Str) {
  at_first: Text = copy (@typed_over else @current.strings)
  text = line_ends.after_edit(typed, @current.strings, at_first)
  if @typed_over is not none {
    save(Project { ..@current, strings: text })
  } else {
    change(it => it.strings = text)
  }

  @typed_over = at_first
}

pub fn stop_typing() { @typed_over = none }

fn save(next: Project) {
  @typed_over = none
  @saved.set(next)
}
