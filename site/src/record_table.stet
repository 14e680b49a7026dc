// The logbook's table, whose rows each have a number and one button.
import browser
import fields { Fields }
import extra/data_table { Query, Table, actions_column }
import ./rules/records { most_runs }

pub trait Numbered { row_number(self) -> Int uses nothing }

// A column shows a row's `field` and then its `unit`, or `if_none` where the field has no value.
pub data Column { field: Text, label: Text, unit: Text = "", if_none: Text = "" }

pub fn Column.new(field: Str, label: Str, unit: Str = "", if_none: Str = "") -> Column {
  Column { field, label, unit, if_none }
}

fn Column.show(self, value: Str) -> Text {
  if value.is_empty() { @if_none } else { "{value}{@unit}" }
}

// The first column has the row's number, and its label says what a row is. `verb` says what a row's
// button does. A table whose latest rows are at its end should open there.
pub view RecordTable<Row: Numbered + Fields + Owned + Copy>(
  rows: List<Row>,
  columns: List<Column>,
  verb: Str,
  opens_at_end: Bool = true,
  on.choose: Row,
) {
  // One page holds all that the logbook keeps.
  var query = Query { page_size: most_runs }

  live noun = columns[0].label
  live name = @noun.lower_ascii()
  live all_columns = columns.map(column => data_table.column(column.field, column.label))
    + [actions_column(verb, width: 90)]
  live table = data_table.table(
    rows,
    row => "{row.row_number()}",
    @all_columns,
    @query,
    on.query: @query = value,
  )

  <Table
    table={@table}
    label="By {@name}"
    empty="No {@name} has ended yet."
    class="records"
    on.mount={if opens_at_end { element.scroll_top = F64(element.scroll_height) }}
  >
    view cell(row, field) {
      match columns.find_where(column => column.field == field) {
        some(0) => {
          <span class="narrow-only">"{@noun} "</span> "{row.row_number()}"
        }
        some(at) => "{columns[at].show(@table.cell_text(row, field))}"
        none => {
          <button
            class="small"
            aria-label="{verb} {@name} {row.row_number()}"
            on.click={on.choose(row)}
          >
            {verb}
          </button>
        }
      }
    }
  </Table>
}
