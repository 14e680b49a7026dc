// The record of the runs that have ended.
import fields { Fields }
import extra/data_table { Table, actions_column, column }
import ./rules/records { Entry, Records }
import ./rules/run { Figures, Marks }
import ./rules/setup { Setup }

pub fn summary(figures: Figures) -> Text {
  "{figures.ending.label} in {figures.seconds} seconds, with {figures.waste.with_commas()} wasted."
}

pub view Logbook(records: Records, on.repeat: Setup) {
  <h2>"Logbook"</h2>
  <Runs entries={records.runs} on.repeat={on.repeat(value)}/>
}

data RunRow {
  number: Int,
  setup: Setup,
  marks: Text,
  result: Text,
  seconds: Int,
  measured: Int,
  waste: Int,
}

RunRow is Fields

fn RunRow.of(entry: Entry) -> RunRow {
  RunRow {
    number: entry.number,
    setup: entry.setup,
    marks: describe(entry.marks),
    result: entry.figures.ending.label,
    seconds: entry.figures.seconds,
    measured: entry.figures.measured,
    waste: entry.figures.waste,
  }
}

fn describe(marks: Marks) -> Text {
  var names = List<Text>()
  if marks.by_hand { names.push("By hand") }
  if marks.lure { names.push("Lure") }
  if marks.adjusted { names.push("Adjusted") }
  if names.is_empty() { "None" } else { names.join(", ") }
}

view Runs(entries: List<Entry>, on.repeat: Setup) {
  live columns = [
    column("number", "Run"),
    column("setup.gas", "Gas"),
    column("setup.settings.flask_kelvin", "Flask"),
    column("setup.settings.slow_below", "Slow"),
    column("setup.settings.fast_above", "Fast"),
    column("setup.settings.throttle", "Throttle"),
    column("marks", "Marks"),
    column("result", "Result"),
    column("seconds", "Seconds"),
    column("measured", "Measured"),
    column("waste", "Waste"),
    actions_column("Repeat", width: 90),
  ]
  live rows = entries.map(RunRow.of)
  live table = data_table.table(@rows, row => "{row.number}", @columns, is_paged: false)

  <Table table={@table} label="Past runs" empty="No run has ended yet." class="in-pane">
    view cell(row, field) {
      if field == "actions" {
        <button class="small" aria-label="Repeat run {row.number}" on.click={on.repeat(row.setup)}>
          "Repeat"
        </button>
      } else {
        "{@table.cell_text(row, field)}{unit_of(field)}"
      }
    }
  </Table>
}

fn unit_of(field: Str) -> Str {
  if field.ends_with("flask_kelvin") { return " K" }
  if field.ends_with("throttle") { "%" } else { "" }
}
