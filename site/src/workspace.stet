// The project that's open, and all that follows from it.
import storage
import ./rules/lexicon { Lexicon }
import ./rules/mentions
import ./rules/porting { Line }
import ./rules/project { Project, example }
import ./rules/sheets { port_all }
import ./rules/string_table { StringTable }

live saved = storage.slot("project", example)

pub live current: Project = @saved.value
pub live setup = @current.setup

live strings_text = @current.strings
live text_column = @current.text_column

pub live strings: StringTable? = some(
  string_table.read(@strings_text, text_column: @text_column)
) catch _ {
  none
}

pub live lines: List<Line> = @strings?.lines else []

pub live vocabulary = Lexicon(@setup)
pub live scans = @lines.map(line => mentions.scan(line.text, @vocabulary))

// Each target's lines, in the order of `setup.targets`.
pub live ported = @setup.targets.map(
  target => port_all(@lines, @scans, @current.decisions, @setup, target, @vocabulary)
)
