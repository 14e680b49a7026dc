// One choice of settings, played on the same twenty gases as every other.
import json { Json }
import ./lab { ticks_per_second }
import ./run { Ending, Figures, Marks, Run }
import ./setup { Settings, Setup }

pub const gas_count = 20
pub const limit_seconds = 600

// `runs` has the figures of gases 1 to 20, in that order.
pub data Trial { settings: Settings, runs: List<Figures> } where runs.size == gas_count
pub Trial is Json

// Plays one of a trial's runs, with nobody's hand in it.
pub fn play(setup: Setup) -> Figures {
  run = played_to_limit(setup)
  if run.lab.outcome() is none {
    Figures { ..run.figures(), ending: :out_of_time }
  } else {
    run.figures()
  }
}

fn played_to_limit(setup: Setup) -> Run {
  claim result.setup == setup and result.marks == Marks {}
  claim result.lab.ticks <= 600 * 60
  claim result.lab.outcome() is not none or result.lab.ticks == 600 * 60

  var run = Run(setup)
  controls = setup.settings.controls()
  while run.lab.outcome() is none and run.lab.ticks < limit_seconds * ticks_per_second {
    run.tick(controls)
  }

  run
}

// A trial has the figures of any unmarked run that ends within 600 seconds, and is out of time on
// any that lasts longer.
pub proof fn agrees_with_the_run_on_show(shown: Run) {
  require shown.marks == Marks {}
  claim if play(shown.setup) returns figures {
    if shown.lab.ticks > 600 * 60 {
      figures.ending == :out_of_time
    } else {
      shown.lab.outcome() is none or figures == shown.figures()
    }
  }
}

pub fn Trial.count(self, ending: Ending) -> Int { @runs.count(run => run.ending == ending) }

pub fn Trial.median_seconds(self) -> Int? { lower_median(@rang().map(run => run.seconds)) }

pub fn Trial.median_waste(self) -> Int? { lower_median(@rang().map(run => run.waste)) }

fn Trial.rang(self) -> List<Figures> { @runs.filter(run => run.ending == :rang_the_bell) }

// Of two middle figures, this is the lower.
fn lower_median(figures: [Int]) -> Int? {
  claim (result is none) == figures.is_empty()
  claim if result is some(median) {
    2 * figures.count(figure => figure < median) < figures.size
      and figures.size <= 2 * figures.count(figure => figure <= median)
  }

  if figures.is_empty() { return none }
  figures.sorted()[(figures.size - 1) / 2]
}
