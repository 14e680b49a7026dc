// What the logbook holds.
import json { Json }
import ./run { Figures, Marks, Run }
import ./setup { Setup }
import ./trial { Trial }

pub const most_runs = 100
const most_trials = 20

pub data Entry { number: Int, setup: Setup, marks: Marks, figures: Figures }
pub Entry is Json

pub data TrialEntry { number: Int, trial: Trial }
pub TrialEntry is Json

// The oldest come first. Saved records that break these claims count as unreadable.
pub type Records { pub readonly runs: List<Entry>, pub readonly trials: List<TrialEntry> }
  claim @runs.size <= most_runs and @trials.size <= most_trials
  claim every at in 1..@runs.size { @runs[at].number == @runs[at - 1].number + 1 }
  claim every at in 1..@trials.size { @trials[at].number == @trials[at - 1].number + 1 }

pub Records is Json

pub fn Records.new() -> Records { Records { runs: [], trials: [] } }

// A run that never had a tick is left out.
pub fn Records.add_run(edit self, run: Run) {
  claim @trials == old @trials
  claim if run.lab.ticks == 0 {
    @runs == old @runs
  } else {
    @runs.last() is some(latest)
      and @runs == (old @runs)[max(old @runs.size - 99, 0)..] + [latest]
      and latest.setup == run.setup
      and latest.marks == run.marks
      and latest.figures == run.figures()
  }

  if run.lab.ticks == 0 { return }

  number = (@runs.last()?.number else 0) + 1
  @runs.push(Entry { number, setup: run.setup, marks: run.marks, figures: run.figures() })
  if @runs.size > most_runs { _ = @runs.remove(0) }
}

pub fn Records.add_trial(edit self, trial: Trial) {
  claim @runs == old @runs
  claim @trials.last() is some(latest)
    and @trials == (old @trials)[max(old @trials.size - 19, 0)..] + [latest]
    and latest.trial == trial

  @trials.push(TrialEntry { number: (@trials.last()?.number else 0) + 1, trial })
  if @trials.size > most_trials { _ = @trials.remove(0) }
}
