// The lead-ins and ordinary phrases, which answer for the localizer on every line that they fit.
import fields
import icons { Icon }
import extra/data_table { Column }
import ../navigation
import ../rules/grammar { Case, cases }
import ../rules/setup { Id, LeadIn, Phrase, Setup }
import ../workspace
import ./text_cell { TextCell }

data Row { id: Id }
pub Row is fields.Fields

pub view Entries() {
  <div class="entries">
    <LeadIns/>
    <Phrases/>
  </div>
}

fn columns(setting: Str) -> List<Column> {
  [
    data_table.column("words", "Words", has_data: false),
    data_table.column("setting", setting, width: 150, has_data: false),
    data_table.column("uses", "Applies to", width: 130, has_data: false),
    data_table.actions_column("Remove"),
  ]
}

view LeadIns() {
  live rows = workspace.setup.lead_ins.map(lead_in => Row { id: lead_in.id })
  live table = data_table.table(@rows, row => "{row.id}", columns("Case"), is_paged: false)

  fn add() {
    workspace.change(it => it.setup.add_lead_in("", :genitive))
    Window.focus("entry-{workspace.setup.last_id}")
  }

  <section class="stack lead-ins">
    <div class="toolbar-row">
      <hgroup>
        <h2>"Lead-ins"</h2>
        <p>"Words such as „za pomocą”, which set the next name's case."</p>
      </hgroup>
      <button on.click={add()}><Icon name={icons.plus}/>"Add a lead-in"</button>
    </div>
    <data_table.Table table={@table} label="Lead-ins" empty="There are no lead-ins yet.">
      view cell(row, field) {
        if workspace.setup.lead_ins.first_where(lead_in => lead_in.id == row.id) is some(found) {
          <LeadInCell lead_in={found} field={field}/>
        }
      }
    </data_table.Table>
  </section>
}

view LeadInCell(lead_in: LeadIn, field: Str) {
  fn change(make_change: fn(edit LeadIn)) {
    workspace.change(it => it.setup.change_lead_in(lead_in.id, make_change))
  }

  if field == "setting" {
    <CaseSelect
      aria-label="Case of the lead-in „{lead_in.words}”"
      chosen={lead_in.form}
      on.choose={change(it => it.form = value)}
    />
  } else {
    <Cell
      id={lead_in.id}
      kind="lead-in"
      words={lead_in.words}
      field={field}
      on.reword={change(it => it.words = value)}
    />
  }
}

pub view CaseSelect(chosen: Case, on.choose: Case, ...select) {
  <select value={chosen} on.change={on.choose(value)} ...>
    for form in cases { <option value={form.name}>{form.name}</option> }
  </select>
}

view Phrases() {
  live rows = workspace.setup.phrases.map(phrase => Row { id: phrase.id })
  live table =
    data_table.table(@rows, row => "{row.id}", columns("ID starts with"), is_paged: false)

  fn add() {
    workspace.change(it => it.setup.add_phrase("", ""))
    Window.focus("entry-{workspace.setup.last_id}")
  }

  <section class="stack phrases">
    <div class="toolbar-row">
      <hgroup>
        <h2>"Ordinary phrases"</h2>
        <p>"Words such as „oś Y”, in which a name is no button."</p>
      </hgroup>
      <button on.click={add()}><Icon name={icons.plus}/>"Add a phrase"</button>
    </div>
    <data_table.Table table={@table} label="Ordinary phrases" empty="There are no phrases yet.">
      view cell(row, field) {
        if workspace.setup.phrases.first_where(phrase => phrase.id == row.id) is some(found) {
          <PhraseCell phrase={found} field={field}/>
        }
      }
    </data_table.Table>
  </section>
}

view PhraseCell(phrase: Phrase, field: Str) {
  fn change(make_change: fn(edit Phrase)) {
    workspace.change(it => it.setup.change_phrase(phrase.id, make_change))
  }

  if field == "setting" {
    <TextCell
      aria-label="Identifiers for the phrase „{phrase.words}”"
      placeholder="any"
      text={phrase.scope}
      on.save={change(it => it.scope = value)}
    />
  } else {
    <Cell
      id={phrase.id}
      kind="phrase"
      words={phrase.words}
      field={field}
      on.reword={change(it => it.words = value)}
    />
  }
}

// The cells that both kinds of entry have.
view Cell(id: Id, kind: Str, words: Str, field: Str, on.reword: Text) {
  live name = "the {kind} „{words}”"

  match field {
    "words" => <TextCell
      id="entry-{id}"
      aria-label="Words of {@name}"
      lang="pl"
      class.missing={words.is_empty()}
      text={words}
      on.save={on.reword(value)}
    />
    "uses" => <Uses id={id} name={@name}/>
    else => <button
      class="ghost icon"
      aria-label="Remove {@name}"
      on.click={workspace.change(it => it.setup.remove_entry(id))}
    >
      <Icon name={icons.x}/>
    </button>
  }
}

view Uses(id: Id, name: Str) {
  live count = workspace.entry_uses.get(id)?.size else 0
  live mentions = @count.with_noun("mention", "mentions")

  fn check() {
    navigation.check_entry(id)
    Window.focus("inspector")
  }

  if @count == 0 {
    <span class="uses muted">{@mentions}</span>
  } else {
    <button class="uses link" aria-label="Check {@mentions} of {name}" on.click={check()}>
      {@mentions}
    </button>
  }
}

pub fn describe_entry(id: Id, setup: Setup) -> Text {
  if setup.lead_ins.first_where(lead_in => lead_in.id == id) is some(found) {
    return "the lead-in „{found.words}” ({found.form.name})"
  }

  phrase = setup.phrases.first_where(listed => listed.id == id) else return "a removed entry"
  lines = if phrase.scope.is_empty() { "all lines" } else { phrase.scope[..] }
  "the phrase „{phrase.words}” (for {lines})"
}
