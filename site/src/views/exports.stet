// The stage that hands over a finished table for each platform.
import browser
import icons { Icon }
import unicode
import extra/code_view
import widgets/toasts
import ../navigation
import ../rules/porting { Line, Ported, Status }
import ../rules/setup { Platform }
import ../rules/sheets
import ../rules/tables/string_table { StringTable }
import ../workspace
import ./column_warning { ColumnWarning }

pub view Exports() {
  <hgroup>
    <h2>"Take a table for each platform"</h2>
    <p>
      "Each is the table that you pasted, with only its text changed. It's ready once none of its lines is waiting."
    </p>
  </hgroup>
  <ColumnWarning/>
  if workspace.strings is some(strings) and strings.lines.size > 0 and workspace.ported.size > 0 {
    <div class="platforms">
      for at, target in workspace.setup.targets {
        sheet = workspace.ported.get(at) else continue
        <PlatformCard target={target} strings={strings} sheet={sheet}/>
      }
    </div>
  } else {
    <p class="empty">
      "There's nothing to export until you have a string table and a new platform."
    </p>
  }
}

view PlatformCard(target: Platform, strings: StringTable, sheet: [Ported]) {
  live finished = sheets.finished_table(strings, sheet)
  live file_name =
    "strings.{unicode.lower(target.name).replace(" ", "-")}.{strings.layout.file_ending()}"

  fn review() {
    navigation.choose_target(target.id)
    navigation.go_to(:review)
  }

  <article class="card stack">
    <hgroup><h3>{target.name}</h3><p class="tally">{tally(strings.lines, sheet)}</p></hgroup>
    if @finished is some(text) {
      <div class="file" lang="pl"><code_view.Lines text={text} wrap={true}/></div>
      <div class="row">
        <button
          class="primary"
          aria-label="Download {@file_name}"
          on.click={Files.download(Files.from_bytes(@file_name, "text/plain", text))}
        >
          <Icon name={icons.download}/> {@file_name}
        </button>
        <button aria-label="Copy the {target.name} table" on.click={copy_table(text)}>
          <Icon name={icons.clipboard}/>"Copy"
        </button>
      </div>
    } else {
      <div class="held">
        <Icon name={icons.hourglass}/>
        <span>{why_held(strings, sheet)}</span>
      </div>
      <div class="row"><button on.click={review()}>"Review {target.name}"</button></div>
    }
  </article>
}

fn why_held(strings: StringTable, sheet: [Ported]) -> Text {
  waiting = sheets.count_waiting(sheet)
  if waiting > 0 {
    return "{waiting.with_noun("line waits", "lines wait")} for you"
  }

  for at, ported in sheet {
    if ported.final is some(text) and not strings.layout.can_hold(text, strings.lines[at].text) {
      return "This table has no quoting, so it can't hold the new text of {strings.lines[at].id}"
    }
  }

  "The new table wouldn't read back with the same lines"
}

fn tally(lines: [Line], sheet: [Ported]) -> Text {
  var counts = Map<Status, Int>()
  for at, ported in sheet { counts.get_or_insert(ported.status(lines[at]), 0) += 1 }
  finished = [Status.rewritten, :approved, :unchanged]
  finished.map(status => "{(counts.get(status) else 0).with_commas()} {status.name}").join(" · ")
}

action copy_table(text: Text) {
  queue if running

  if await Clipboard.write(text) {
    toasts.show("The table is copied.", kind: :success)
  } else {
    toasts.show("This browser wouldn't copy it. Download it instead.", kind: :error)
  }
}
