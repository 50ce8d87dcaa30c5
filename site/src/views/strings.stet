// The stage that takes the game's string table, and says what was found in it.
import icons { Icon }
import uploads
import widgets/toasts
import ../rules/mentions { Scan }
import ../rules/setup { Platform }
import ../rules/tables/line_ends
import ../rules/tables/rows { Unreadable }
import ../rules/tables/string_table { StringTable }
import ../workspace
import ./column_warning { ColumnWarning }

pub view Strings() {
  <div class="toolbar-row">
    <hgroup>
      <h2>"Paste the game's string table"</h2>
      <p>
        "Cells from a spreadsheet, CSV, or lines of key=value. The identifiers go in the first column."
      </p>
    </hgroup>
    <uploads.FileButton multiple={false} on.files={for file in value { open_table(file) }}>
      <Icon name={icons.file_up}/>"Open a file"
    </uploads.FileButton>
  </div>
  <div class="halves">
    <textarea
      aria-label="String table"
      lang="pl"
      spellcheck="false"
      placeholder="TUT_JUMP=Naciśnij przycisk A, aby skoczyć."
      value={line_ends.as_shown(workspace.current.strings)}
      on.input={workspace.type_strings(value)}
      on.blur={workspace.stop_typing()}
      on.drop={if event.files.first() is some(file) { open_table(file) }}
    ></textarea>
    if workspace.strings_problem is some(problem) {
      <p class="alert danger" role="alert">{explain(problem)}</p>
    }
    if workspace.strings is some(strings) { <Findings strings={strings}/> }
  </div>
}

view Findings(strings: StringTable) {
  live mentions = workspace.scans.sum(scan => scan.mentions.size)
  live placeholders =
    workspace.scans.sum(scan => scan.pieces.count(piece => piece.kind == :placeholder))

  fn choose_column(at: Size) {
    workspace.change(it => {
      it.text_column = at
      it.text_heading = strings.column_names[at]
    })
  }

  <div class="stack">
    <ColumnWarning/>
    if strings.column_names.size > 2 {
      <label>
        "Column with the Polish text"
        <select value={strings.text_column} on.change={choose_column(value)}>
          for at in 1..strings.column_names.size {
            <option value="{at}">{strings.column_names[at]}</option>
          }
        </select>
      </label>
    }
    <dl class="stats">
      <div><dt>"Lines"</dt><dd>{strings.lines.size.with_commas()}</dd></div>
      <div><dt>"Mentions"</dt><dd>{@mentions.with_commas()}</dd></div>
      <div><dt>"Placeholders"</dt><dd>{@placeholders.with_commas()}</dd></div>
    </dl>
    <h3>"Controls found from {workspace.setup.source.name}"</h3>
    if @mentions == 0 {
      <p class="muted">"None so far. The names to look for are under Words."</p>
    }
    <ul class="list">
      for at, (name, count) in lines_by_control(workspace.scans, workspace.setup.source) key at {
        <li>
          <div lang="pl">"{name} "</div>
          <span class="muted">{count.with_noun("line", "lines")}</span>
        </li>
      }
    </ul>
  </div>
}

// Returns how many lines name each control, with the commonest first.
fn lines_by_control(scans: [Scan], source: Platform) -> List<(Text, Int)> {
  var counts = List<(Text, Int)>()
  for control in source.controls {
    count = scans.count(scan => scan.names(control.id))
    if count > 0 { counts.push((control.name(), count)) }
  }

  counts.sorted_by(entry => -entry.1)
}

fn explain(problem: Unreadable) -> Text {
  match problem {
    :lone_cr(line) => "Line {line} ends in a CR alone, so the table can't be read. Save the file with LF or CRLF line ends, and open it again."
    :bad_quotes(line) => "Line {line} has a quote that's out of place or never closed."
    :too_few_cells(line) => "Line {line} has no text after its identifier. Is a separator missing?"
    :too_many_cells(line) =>
      "Line {line} has more cells than the first row. Does its text need quotes round it?"
  }
}

// The file is read as bytes, so that a byte-order mark is still there in the export.
action open_table(file: File) {
  queue if running

  bytes = await Files.read_bytes(file)
  text = bytes?.utf8() else {
    toasts.show(
      "{Files.name(file)} isn't UTF-8 text. Save it as UTF-8, and try again.",
      kind: :error,
    )
    return
  }

  workspace.change(it => {
    it.strings = text
    it.text_column = none
    it.text_heading = none
  })
}
