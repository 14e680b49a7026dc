// The logbook's table, whose rows each have a number and one button.
import browser
import fields { Fields }
import extra/data_table { Column, Query, Table, actions_column, column }
import ./rules/records { most_runs }

pub trait Numbered { entry_number(self) -> Int uses nothing }

// `noun` says what a row is, and `verb` what its button does. The latest rows are at the end.
pub view RecordTable<Row: Numbered + Fields + Owned + Copy>(
  rows: List<Row>,
  columns: List<Column>,
  noun: Str,
  verb: Str,
  opens_at_end: Bool = true,
  on.choose: Row,
) {
  // One page holds all that the logbook keeps.
  var query = Query { page_size: most_runs }

  live name = noun.lower_ascii()
  live all_columns = columns + [actions_column(verb, width: 90)]
  live table = data_table.table(
    rows,
    row => "{row.entry_number()}",
    @all_columns,
    @query,
    on.query: @query = value,
  )

  <Table
    table={@table}
    label="By {@name}"
    empty="No {@name} has ended yet."
    class="records"
    on.mount={if opens_at_end { element.scroll_top = F64(element.scroll_height) }}
  >
    view cell(row, field) {
      match field {
        "number" => {
          <span class="narrow-only">"{noun} "</span> "{row.entry_number()}"
        }
        "actions" => {
          <button
            class="small"
            aria-label="{verb} {@name} {row.entry_number()}"
            on.click={on.choose(row)}
          >
            {verb}
          </button>
        }
        else => "{with_unit(@table.cell_text(row, field), field)}"
      }
    }
  </Table>
}

// The columns for a row's field that holds Settings.
pub fn settings_columns(field: Str) -> List<Column> {
  [
    column("{field}.flask_kelvin", "Flask"),
    column("{field}.slow_below", "Slow"),
    column("{field}.fast_above", "Fast"),
    column("{field}.throttle", "Throttle"),
  ]
}

fn with_unit(text: Str, field: Str) -> Text {
  if text.is_empty() { return "None" }
  if field.ends_with("flask_kelvin") { return "{text} K" }
  if field.ends_with("throttle") { "{text}%" } else { text }
}
