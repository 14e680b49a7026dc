// What the logbook holds.
import ./run { Figures, Marks, Run }
import ./setup { Setup }
import ./trial { Trial }

pub data Entry { number: Int, setup: Setup, marks: Marks, figures: Figures }

pub data TrialEntry { number: Int, trial: Trial }

pub type Records { pub readonly runs: List<Entry>, pub readonly trials: List<TrialEntry> }

pub fn Records.new() -> Records { Records { runs: [], trials: [] } }

// A run that never had a tick is left out.
pub fn Records.add_run(edit self, run: Run) {
  if run.lab.ticks == 0 { return }

  number = (@runs.last()?.number else 0) + 1
  @runs.push(Entry { number, setup: run.setup, marks: run.marks, figures: run.figures() })
}

pub fn Records.add_trial(edit self, trial: Trial) {
  @trials.push(TrialEntry { number: (@trials.last()?.number else 0) + 1, trial })
}

// A trial's runs, each numbered by its gas.
pub fn TrialEntry.runs(self) -> List<Entry> {
  List.filled_by(@trial.runs.size, index => {
    setup = Setup { gas: index + 1, settings: @trial.settings }
    Entry { number: setup.gas, setup, marks: Marks {}, figures: @trial.runs[index] }
  })
}
