// Says which columns have prompts that won't be ported.
import ../rules/tables/other_columns { Warning }
import ../workspace

pub view ColumnWarning() {
  if not workspace.column_warnings.is_empty() {
    <div class="alert warning other-columns" role="status">
      <p>"These columns name old controls, but aren't ported, so they're exported as they are."</p>
      <ul>
        for warning in workspace.column_warnings key warning.column {
          <li>{describe(warning)}</li>
        }
      </ul>
      <p>
        "Choose the Polish column under Strings, or put quotes round a text that has a separator in it."
      </p>
    </div>
  }
}

fn describe(warning: Warning) -> Text {
  first = if warning.ids[0].is_empty() { "(blank)" } else { warning.ids[0][..] }
  "{warning.heading}: {warning.ids.size.with_noun("row", "rows")}, starting with {first}"
}
