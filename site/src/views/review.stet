// The stage that shows every line before and after, for one platform at a time.
import fields
import extra/data_table
import ../navigation
import ../rules/porting { Ported }
import ../rules/sheets
import ../workspace
import ./entries { describe_entry }
import ./inspector { Inspector }
import ./line_text { NewText, OldText, StatusBadge }

// A jump leaves this many pixels above its row, which clears the table's header.
const jump_margin = 150.0

data Row { at: Int, id: Text, before: Text, after: Text, status: Text }
pub Row is fields.Fields

pub view Review() {
  <div class="toolbar-row">
    <div class="segmented" role="group" aria-label="Platform">
      for at, target in workspace.setup.targets {
        waiting = sheets.count_waiting(workspace.ported.get(at) else continue)
        <button
          aria-label={target.name}
          aria-pressed={at == navigation.target_at}
          on.click={navigation.choose_target(target.id)}
        >
          {target.name}
          if waiting > 0 { <span class="badge warning">"{waiting}"</span> }
        </button>
      }
    </div>
    if workspace.ported.get(navigation.target_at) is some(sheet) { <Progress sheet={sheet}/> }
  </div>
  if workspace.strings is none {
    <p class="empty">"The string table can't be read. See why under Strings."</p>
  } else if workspace.ported.get(navigation.target_at) is some(sheet) {
    <Desk sheet={sheet}/>
  } else {
    <p class="empty">"There's no platform to port to yet. Add one under Words."</p>
  }
}

view Progress(sheet: [Ported]) {
  live ready = sheet.size - sheets.count_waiting(sheet)

  <label class="progress">
    <span>"{@ready.with_commas()} of {sheet.size.with_noun("line", "lines")} ready"</span>
    <progress value={@ready} max={max(sheet.size, 1)}></progress>
  </label>
}

// `only` has the lines to show, unless it's all of them.
fn rows_of(sheet: [Ported], only: Set<Int>?) -> List<Row> {
  var rows = List<Row>()
  for at, line in workspace.lines {
    if only?.has(at) == false { continue }
    ported = sheet.get(at) else break
    after = ported.final else ported.draft.join("")
    rows.push(Row { at, id: line.id, before: line.text, after, status: ported.status(line).label })
  }

  rows
}

// The table of lines, and beside it the one that's open.
view Desk(sheet: [Ported]) {
  live entry_lines =
    navigation.checked_entry.map(id => workspace.entry_uses.get(id) else List<Int>())
  var selected: Int = @entry_lines?.first() else (sheets.next_waiting(sheet, 0) else 0)
  live open_at = min(@selected, sheet.size - 1)
  live columns = [
    data_table.column("id", "Identifier", width: 140),
    data_table.column(
      "after",
      "Before and after",
      sortable: false,
      cell_class: "wrap",
      also_shows: ["before"],
    ),
    data_table.column("status", "Status", filter: true, width: 140, cell_class: "card-top"),
  ]
  live rows = rows_of(sheet, @entry_lines.map(lines => Set.of(lines)))
  live table = data_table.table(@rows, row => "{row.at}", @columns, is_paged: false)

  fn open(at: Int) {
    @selected = at
    Window.focus("inspector")
  }

  fn jump_to(at: Int) {
    Window.scroll_to_row("lines", "{at}", -jump_margin)
    open(at)
  }

  <div class="desk">
    <section class="lines">
      if navigation.checked_entry is some(id) {
        <p class="alert checked-entry" role="status">
          <span>"These are the lines that {describe_entry(id, workspace.setup)} applies to."</span>
          <button class="link" on.click={navigation.go_to(:review)}>"Show all lines"</button>
        </p>
      }
      <div class="row">
        <data_table.Search table={@table}/>
        <data_table.Filter table={@table} field="status"/>
      </div>
      <data_table.Table
        table={@table}
        label="Lines"
        id="lines"
        class="line-table"
        empty={
          if @entry_lines is none {
            "There are no lines yet. Paste a table under Strings."
          } else {
            "It applies to none now."
          }
        }
      >
        view cell(row, field) {
          if field == "id" {
            <button
              class="plain row-link line-id"
              aria-current={if row.at == @open_at { some("true") } else { none }}
              on.click={open(row.at)}
            >
              if row.id.is_empty() { "(blank)" } else { "{row.id}" }
            </button>
          } else if sheet.get(row.at) is some(ported) {
            <Cell at={row.at} ported={ported} field={field}/>
          }
        }
      </data_table.Table>
    </section>
    <Inspector sheet={sheet} at={@open_at} on.open={jump_to(value)}/>
  </div>
}

view Cell(at: Int, ported: Ported, field: Str) {
  line = workspace.lines.get(at) else return
  scan = workspace.scans.get(at) else return

  if field == "status" {
    <StatusBadge status={ported.status(line)}/>
  } else {
    <div>
      <OldText pieces={scan.pieces} ported={ported}/>
      <NewText pieces={scan.pieces} ported={ported}/>
    </div>
  }
}
