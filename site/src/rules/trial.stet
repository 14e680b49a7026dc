// One choice of settings, played on the same twenty gases as every other.
import json { Json }
import ./lab { ticks_per_second }
import ./run { Ending, Figures, Run }
import ./setup { Settings, Setup }

pub const gas_count = 20
pub const limit_seconds = 600

// `runs` has the figures of gases 1 to 20, in that order.
pub data Trial { settings: Settings, runs: List<Figures> } where runs.size == gas_count
pub Trial is Json

// Plays one of a trial's runs, with nobody's hand in it.
pub fn play(setup: Setup) -> Figures {
  var run = Run(setup)
  controls = setup.settings.controls()
  while run.lab.outcome() is none {
    if run.lab.ticks == limit_seconds * ticks_per_second {
      return Figures { ..run.figures(), ending: :out_of_time }
    }

    run.tick(controls)
  }

  run.figures()
}

pub fn Trial.count(self, ending: Ending) -> Int { @runs.count(run => run.ending == ending) }

pub fn Trial.median_seconds(self) -> Int? { lower_median(@rang().map(run => run.seconds)) }

pub fn Trial.median_waste(self) -> Int? { lower_median(@rang().map(run => run.waste)) }

fn Trial.rang(self) -> List<Figures> { @runs.filter(run => run.ending == :rang_the_bell) }

// Of two middle figures, this is the lower.
fn lower_median(figures: [Int]) -> Int? {
  if figures.is_empty() { return none }
  figures.sorted()[(figures.size - 1) / 2]
}
