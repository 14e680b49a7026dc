// The record of the runs that have ended.
import fields { Fields }
import extra/data_table { Table, column }
import ./rules/lab { Lab, Outcome, ticks_per_second }

pub data Entry { run: Int, result: Text, seconds: Int, measured: Int, waste: Int }
pub Entry is Fields

pub fn Entry.of(run: Int, lab: Lab) -> Entry {
  Entry {
    run,
    result: describe(lab.outcome()),
    seconds: lab.ticks / ticks_per_second,
    measured: lab.keeper.memory.measured,
    waste: lab.ledger.waste,
  }
}

fn describe(outcome: Outcome?) -> Text {
  match outcome {
    some(:rang_the_bell) => "Rang the bell"
    some(:filled_the_flask) => "Filled the flask"
    some(:went_bankrupt) => "Went bankrupt"
    none => "Gave up"
  }
}

pub fn Entry.summary(self) -> Text {
  "{@result} in {@seconds} seconds, with {@waste.with_commas()} wasted."
}

pub view Logbook(entries: List<Entry>) {
  live columns = [
    column("run", "Run", width: 70),
    column("result", "Result"),
    column("seconds", "Seconds", width: 115, numeric: true),
    column("measured", "Measured", width: 115, numeric: true),
    column("waste", "Waste", width: 115, numeric: true),
  ]
  live table = data_table.table(entries, entry => "{entry.run}", @columns, is_paged: false)

  <h2>"Logbook"</h2>
  <Table table={@table} label="Past runs" empty="No run has ended yet."/>
}
