// What the logbook holds.
import ./run { Figures, Marks, Run }
import ./setup { Setup }

pub data Entry { number: Int, setup: Setup, marks: Marks, figures: Figures }

pub type Records { pub readonly runs: List<Entry> }

pub fn Records.new() -> Records { Records { runs: [] } }

// A run that never had a tick is left out.
pub fn Records.add_run(edit self, run: Run) {
  if run.lab.ticks == 0 { return }

  number = (@runs.last()?.number else 0) + 1
  @runs.push(Entry { number, setup: run.setup, marks: run.marks, figures: run.figures() })
}
