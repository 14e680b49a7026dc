// The record of the runs and the trials that have ended.
import fields { Fields }
import widgets/dialog { Dialog }
import widgets/tabs { Panel, Tabs }
import ./archive { StorageNotice }
import ./record_table { Column, Numbered, RecordTable }
import ./rules/records { Entry, TrialEntry }
import ./rules/run { Figures, Marks }
import ./rules/setup { Settings, Setup }
import ./rules/trial { Trial }

table Part | label: Str {
  runs     | "Runs"
  trials   | "Trials"
}

pub view Logbook(on.repeat: Setup) {
  var part = Part.runs

  <header class="row">
    <h2 tabindex="-1" autofocus>"Logbook"</h2>
    <button class="small end" aria-label="Erase the logbook" on.click={ask_to_erase()}>
      "Erase"
    </button>
  </header>
  <StorageNotice/>
  <Tabs
    id="logbook"
    aria-label="Logbook"
    items={Part.all}
    selected={@part}
    on.select={@part = value}
  >
    view label(item) { {item.label} }
  </Tabs>
  <Panel id="logbook">
    match @part {
      :runs => <Runs entries={archive.records.runs} on.repeat={on.repeat(value)}/>
      :trials => <Trials entries={archive.records.trials} on.repeat={on.repeat(value)}/>
    }
  </Panel>
}

action ask_to_erase() {
  skip if running

  is_sure = await dialog.confirm(
    "Erase the logbook?",
    detail: "All its runs and trials will go, for good.",
    accept: "Erase it",
    decline: "Keep it",
    is_destructive: true,
  )
  if is_sure { archive.erase() }
}

// ## Columns that the tables share

// These are for a row's field that holds Settings.
fn settings_columns(field: Str) -> List<Column> {
  [
    Column("{field}.flask_kelvin", "Flask", unit: " K"),
    Column("{field}.slow_below", "Slow"),
    Column("{field}.fast_above", "Fast"),
    Column("{field}.throttle", "Throttle", unit: "%"),
  ]
}

// A run's figures, with its result in the words that it's sorted by.
data ShownFigures { result: Text, seconds: Int, measured: Int, waste: Int }
ShownFigures is Fields

fn ShownFigures.of(figures: Figures) -> ShownFigures {
  Figures { ending, seconds, measured, waste } = figures
  ShownFigures { result: ending.label, seconds, measured, waste }
}

const figures_columns: List<Column> = [
  Column("figures.result", "Result"),
  Column("figures.seconds", "Seconds"),
  Column("figures.measured", "Measured"),
  Column("figures.waste", "Waste"),
]

// ## Runs

data RunRow { number: Int, setup: Setup, marks: Text, figures: ShownFigures }
RunRow is Fields

RunRow is Numbered {
  fn row_number(self) -> Int { @number }
}

fn RunRow.of(entry: Entry) -> RunRow {
  RunRow {
    number: entry.number,
    setup: entry.setup,
    marks: describe(entry.marks),
    figures: ShownFigures.of(entry.figures),
  }
}

fn describe(marks: Marks) -> Text {
  var names = List<Text>()
  if marks.by_hand { names.push("By hand") }
  if marks.lure { names.push("Lure") }
  if marks.adjusted { names.push("Adjusted") }
  if names.is_empty() { "None" } else { names.join(", ") }
}

const run_columns = [Column("number", "Run"), Column("setup.gas", "Gas")]
  + settings_columns("setup.settings")
  + [Column("marks", "Marks")]
  + figures_columns

view Runs(entries: List<Entry>, on.repeat: Setup) {
  <RecordTable
    rows={entries.map(RunRow.of)}
    columns={run_columns}
    verb="Repeat"
    on.choose={on.repeat(value.setup)}
  />
}

// ## Trials

data TrialRow {
  number: Int,
  settings: Settings,
  rang: Int,
  filled: Int,
  bankrupt: Int,
  out_of_time: Int,
  seconds: Int?,
  waste: Int?,
}

TrialRow is Fields

TrialRow is Numbered {
  fn row_number(self) -> Int { @number }
}

fn TrialRow.of(entry: TrialEntry) -> TrialRow {
  TrialRow {
    number: entry.number,
    settings: entry.trial.settings,
    rang: entry.trial.count(:rang_the_bell),
    filled: entry.trial.count(:filled_the_flask),
    bankrupt: entry.trial.count(:went_bankrupt),
    out_of_time: entry.trial.count(:out_of_time),
    seconds: entry.trial.median_seconds(),
    waste: entry.trial.median_waste(),
  }
}

// A trial in which no run rang has no medians.
const trial_columns = [Column("number", "Trial")] + settings_columns("settings") + [
  Column("rang", "Rang"),
  Column("filled", "Flask full"),
  Column("bankrupt", "Bankrupt"),
  Column("out_of_time", "Out of time"),
  Column("seconds", "Median seconds", if_none: "None"),
  Column("waste", "Median waste", if_none: "None"),
]

view Trials(entries: List<TrialEntry>, on.repeat: Setup) {
  var opened: TrialEntry? = none

  <RecordTable
    rows={entries.map(TrialRow.of)}
    columns={trial_columns}
    verb="Open"
    on.choose={@opened = entries.first_where(entry => entry.number == value.number)}
  />
  if @opened is some(entry) {
    <OpenTrial entry={entry} on.close={@opened = none} on.repeat={on.repeat(value)}/>
  }
}

// ## A trial's runs

data GasRow { setup: Setup, figures: ShownFigures }
GasRow is Fields

GasRow is Numbered {
  fn row_number(self) -> Int { @setup.gas }
}

fn gas_rows(trial: Trial) -> List<GasRow> {
  List.filled_by(trial.runs.size, index => GasRow {
    setup: Setup { gas: index + 1, settings: trial.settings },
    figures: ShownFigures.of(trial.runs[index]),
  })
}

// They all have the trial's settings and no marks, so those are left out.
const gas_columns = [Column("setup.gas", "Gas")] + figures_columns

view OpenTrial(entry: TrialEntry, on.close, on.repeat: Setup) {
  live settings = entry.trial.settings

  <Dialog aria-label="Trial {entry.number}" class="open-trial" on.close={on.close()}>
    <h2 tabindex="-1" autofocus>"Trial {entry.number}"</h2>
    <p>
      "Flask at {@settings.flask_kelvin} K, speeds of {@settings.slow_below} and "
      "{@settings.fast_above}, and throttle {@settings.throttle}%."
    </p>
    <RecordTable
      rows={gas_rows(entry.trial)}
      columns={gas_columns}
      verb="Repeat"
      opens_at_end={false}
      on.choose={on.repeat(value.setup)}
    />
    <footer><button on.click={on.close()}>"Back"</button></footer>
  </Dialog>
}
