// Playing a run again from its start, once she has changed its setup.
import ./lab { Lab, ticks_per_second }
import ./repeatability { follows_setup }
import ./setup { Setup }

// `lab` is where it got to, and `each_second` has the lab at each whole second on the way, from 0.
pub data Replay { lab: Lab, each_second: List<Lab> }

// Plays a setup for this many ticks, or to its end, with nobody's hand in it.
pub fn Replay.of(setup: Setup, ticks: Int) -> Replay {
  proved require ticks >= 0
  claim follows_setup(result.lab, setup)
  claim result.lab.ledger.empty_flask_kelvin == setup.settings.flask_kelvin
  claim 0 <= result.lab.ticks <= ticks
    and (result.lab.ticks == ticks or result.lab.outcome() is not none)
  claim if result.lab.ticks == 0 { result.lab.keeper.memory.slots.is_empty() }

  var lab = Lab(setup.gas, flask_kelvin: setup.settings.flask_kelvin)
  var each_second: List<Lab> = [lab]
  controls = setup.settings.controls()
  while lab.ticks < ticks and lab.outcome() is none {
    invariant follows_setup(lab, setup)

    lab.tick(controls)
    if lab.ticks % ticks_per_second == 0 { each_second.push(lab) }
  }

  Replay { lab, each_second }
}
