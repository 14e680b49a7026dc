// The record of the runs and the trials that have ended.
import fields { Fields }
import extra/data_table { column }
import widgets/dialog { Dialog }
import widgets/tabs { Panel, Tabs }
import ./archive { StorageNotice }
import ./record_table { Numbered, RecordTable, settings_columns }
import ./rules/records { Entry, TrialEntry }
import ./rules/run { Figures, Marks }
import ./rules/setup { Settings, Setup }

table Part | label: Str {
  runs     | "Runs"
  trials   | "Trials"
}

pub view Logbook(on.repeat: Setup) {
  var part = Part.runs

  <header class="row">
    <h2 tabindex="-1" autofocus>"Logbook"</h2>
    <button class="small end" aria-label="Erase the logbook" on.click={ask_to_erase()}>
      "Erase"
    </button>
  </header>
  <StorageNotice/>
  <Tabs
    id="logbook"
    aria-label="Logbook"
    items={Part.all}
    selected={@part}
    on.select={@part = value}
  >
    view label(item) { {item.label} }
  </Tabs>
  <Panel id="logbook">
    match @part {
      :runs => <Runs entries={archive.records.runs} on.repeat={on.repeat(value)}/>
      :trials => <Trials entries={archive.records.trials} on.repeat={on.repeat(value)}/>
    }
  </Panel>
}

action ask_to_erase() {
  skip if running

  is_sure = await dialog.confirm(
    "Erase the logbook?",
    detail: "All its runs and trials will go, for good.",
    accept: "Erase it",
    decline: "Keep it",
    is_destructive: true,
  )
  if is_sure { archive.erase() }
}

// ## Runs

data RunRow {
  number: Int,
  setup: Setup,
  marks: Text,
  result: Text,
  seconds: Int,
  measured: Int,
  waste: Int,
}

RunRow is Fields

RunRow is Numbered {
  fn entry_number(self) -> Int { @number }
}

fn RunRow.of(entry: Entry) -> RunRow {
  RunRow {
    number: entry.number,
    setup: entry.setup,
    marks: describe(entry.marks),
    result: entry.figures.ending.label,
    seconds: entry.figures.seconds,
    measured: entry.figures.measured,
    waste: entry.figures.waste,
  }
}

fn describe(marks: Marks) -> Text {
  var names = List<Text>()
  if marks.by_hand { names.push("By hand") }
  if marks.lure { names.push("Lure") }
  if marks.adjusted { names.push("Adjusted") }
  if names.is_empty() { "None" } else { names.join(", ") }
}

// A trial's runs all have its settings and no marks, so those are left out.
view Runs(entries: List<Entry>, is_trial: Bool = false, on.repeat: Setup) {
  live setup_columns = if is_trial {
    [column("number", "Gas")]
  } else {
    [column("number", "Run"), column("setup.gas", "Gas")]
      + settings_columns("setup.settings")
      + [column("marks", "Marks")]
  }

  live columns = @setup_columns + [
    column("result", "Result"),
    column("seconds", "Seconds"),
    column("measured", "Measured"),
    column("waste", "Waste"),
  ]

  <RecordTable
    rows={entries.map(RunRow.of)}
    columns={@columns}
    noun={if is_trial { "Gas" } else { "Run" }}
    verb="Repeat"
    opens_at_end={not is_trial}
    on.choose={on.repeat(value.setup)}
  />
}

// ## Trials

data TrialRow {
  number: Int,
  settings: Settings,
  rang: Int,
  filled: Int,
  bankrupt: Int,
  out_of_time: Int,
  seconds: Int?,
  waste: Int?,
}

TrialRow is Fields

TrialRow is Numbered {
  fn entry_number(self) -> Int { @number }
}

fn TrialRow.of(entry: TrialEntry) -> TrialRow {
  TrialRow {
    number: entry.number,
    settings: entry.trial.settings,
    rang: entry.trial.count(:rang_the_bell),
    filled: entry.trial.count(:filled_the_flask),
    bankrupt: entry.trial.count(:went_bankrupt),
    out_of_time: entry.trial.count(:out_of_time),
    seconds: entry.trial.median_seconds(),
    waste: entry.trial.median_waste(),
  }
}

view Trials(entries: List<TrialEntry>, on.repeat: Setup) {
  var opened: TrialEntry? = none

  live columns = [column("number", "Trial")] + settings_columns("settings") + [
    column("rang", "Rang"),
    column("filled", "Flask full"),
    column("bankrupt", "Bankrupt"),
    column("out_of_time", "Out of time"),
    column("seconds", "Median seconds"),
    column("waste", "Median waste"),
  ]

  <RecordTable
    rows={entries.map(TrialRow.of)}
    columns={@columns}
    noun="Trial"
    verb="Open"
    on.choose={@opened = entries.first_where(entry => entry.number == value.number)}
  />
  if @opened is some(entry) {
    <OpenTrial entry={entry} on.close={@opened = none} on.repeat={on.repeat(value)}/>
  }
}

view OpenTrial(entry: TrialEntry, on.close, on.repeat: Setup) {
  live settings = entry.trial.settings

  <Dialog aria-label="Trial {entry.number}" class="open-trial" on.close={on.close()}>
    <h2 tabindex="-1" autofocus>"Trial {entry.number}"</h2>
    <p>
      "Flask at {@settings.flask_kelvin} K, speeds of {@settings.slow_below} and "
      "{@settings.fast_above}, and throttle {@settings.throttle}%."
    </p>
    <Runs entries={entry.runs()} is_trial on.repeat={on.repeat(value)}/>
    <footer><button on.click={on.close()}>"Back"</button></footer>
  </Dialog>
}
