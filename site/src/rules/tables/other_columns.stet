// Only one column is ported, so a prompt in any other is exported with its old button. This finds
// those, to warn her.
import ../lexicon { Lexicon }
import ../pieces
import ../placeholders
import ./headers { unnamed_column }
import ./string_table { StringTable }

// `ids` has the identifier of each row that names a control in this column.
pub data Warning { column: Int, heading: Text, ids: List<Text> }

pub fn find(strings: StringTable, lexicon: Lexicon) -> List<Warning> {
  starts = lexicon.first_words()
  var warnings = List<Warning>()
  for column in 1..strings.column_names.size {
    if column == strings.text_column { continue }
    ids = strings.cells_in(column)
      .filter(cell => has_any(cell.text, starts) and has_name(cell.text, lexicon))
      .map(cell => cell.id)
    if ids.is_empty() { continue }
    name = strings.column_names[column]
    heading = if name.is_blank() { unnamed_column(column) } else { name }
    warnings.push(Warning { column, heading, ids })
  }

  warnings
}

// Most cells are in other languages, and this rules them out faster than reading them would.
fn has_any(cell: Str, words: [Text]) -> Bool {
  plain = pieces.plain(cell)
  words.any(word => plain.contains(word))
}

// A symbol or a picture doesn't count, since other languages have those too. Markup doesn't hide a
// name, as in "przycisk <b>A</b>" and "<Naciśnij przycisk A>".
fn has_name(cell: Str, lexicon: Lexicon) -> Bool {
  var prose = "", hidden = ""
  for piece in pieces.split(cell, lexicon.signs) {
    is_markup = piece.is_markup()
    prose.add(if is_markup { " " } else { piece.text[..] })
    if is_markup and placeholders.has_space(piece.text) { hidden.add(", {piece.text[1..]}") }
  }

  lexicon.join_names(pieces.split(prose + hidden, lexicon.signs)).any(
    piece => piece.kind == :name and lexicon.senses(piece.text).any(sense => sense.form.is_case())
  )
}
