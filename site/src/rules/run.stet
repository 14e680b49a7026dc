// A lab, with the record of how it was set up and whether the student has had a hand in it since.
import json { Json }
import ./lab { Controls, Lab, ticks_per_second }
import ./repeatability { follows_setup, ticked }
import ./replay { Replay }
import ./setup { Setup }

// She has this many of a run's own seconds to choose its speeds and its throttle.
pub const setup_seconds = 10

pub data Marks { by_hand: Bool = false, lure: Bool = false, adjusted: Bool = false }
pub Marks is Json

// Adds a mark for each way that a tick's controls differ from those that play the setup alone.
fn Marks.add(edit self, controls: Controls, setup: Setup) {
  alone = setup.settings.controls()
  if controls.operator != alone.operator { @by_hand = true }
  if controls.lure != alone.lure { @lure = true }
  if controls.policy != alone.policy or controls.throttle != alone.throttle { @adjusted = true }
}

pub table Ending   | label: Str {
  rang_the_bell    | "Rang the bell"
  filled_the_flask | "Filled the flask"
  went_bankrupt    | "Went bankrupt"
  gave_up          | "Gave up"
  out_of_time      | "Out of time"
}

pub Ending is Json

pub data Figures { ending: Ending, seconds: Int, measured: Int, waste: Int }
pub Figures is Json

// If the latest tick played the run again, `replayed_seconds` is that replay's `each_second`.
pub type Run {
  pub readonly lab: Lab,
  pub readonly setup: Setup,
  pub readonly marks: Marks,
  pub readonly replayed_seconds: List<Lab>? = none,
}
  claim @lab.ledger.empty_flask_kelvin == @setup.settings.flask_kelvin
  claim @lab.ticks >= 0
  claim if @lab.ticks == 0 { @marks == Marks {} and @lab.keeper.memory.slots.is_empty() }
  // With no marks, it has gone just as its setup does when it's left alone.
  claim if @marks == Marks {} { follows_setup(@lab, @setup) }

pub fn Run.new(setup: Setup) -> Run {
  claim result.setup == setup and result.marks == Marks {} and result.lab.ticks == 0

  Run { lab: Lab(setup.gas, flask_kelvin: setup.settings.flask_kelvin), setup, marks: Marks {} }
}

// Whether other speeds or another throttle would still become part of the setup.
pub fn Run.is_setup_open(self) -> Bool {
  claim result == (@figures().seconds <= 9 and @lab.outcome() is none)

  @lab.ticks < setup_seconds * ticks_per_second and @lab.outcome() is none
}

pub fn Run.tick(edit self, controls: Controls) {
  require controls.policy.slow_below <= controls.policy.fast_above

  spec is_on = (old @lab).outcome() is none
  spec is_early = is_on and old @lab.ticks < 10 * 60
  spec is_unchanged = has_settings(controls, old @setup)
  claim @setup.gas == old @setup.gas
  claim @setup.settings.flask_kelvin == old @setup.settings.flask_kelvin
  claim if is_early { has_settings(controls, @setup) } else { @setup == old @setup }

  // Only an early change to an unmarked run does more than move its lab on by a tick.
  claim if is_unchanged or not is_early or @marks != Marks {} or old @lab.ticks == 0 {
    ticked(old @lab, controls) is some(next) and identical(@lab, next)
  }

  // No change sets the clock back, so her ten seconds can't be stretched.
  claim @lab.ticks == old @lab.ticks + 1 or @lab.outcome() is not none

  spec is_adjusted = not controls.policy.clears_when_full or not (is_early or is_unchanged)
  claim @marks.by_hand == (old @marks.by_hand or (is_on and controls.operator is :student(_)))
  claim @marks.lure == (old @marks.lure or (is_on and controls.lure is not none))
  claim @marks.adjusted == (old @marks.adjusted or (is_on and is_adjusted))

  earlier_setup = @setup
  if @is_setup_open() { @setup = @setup.revised(controls) }
  if @lab.outcome() is none { @marks.add(controls, @setup) }

  // The ticks so far had another setup, and without this, Repeat could end another way. A marked
  // run promises no such thing, and playing it again would undo what she did.
  @replayed_seconds = none
  if @setup != earlier_setup and @marks == Marks {} {
    Replay { lab, each_second } = Replay.of(@setup, @lab.ticks)
    (@lab, @replayed_seconds) = (lab, each_second)
  }

  prove if @marks == Marks {} { follows_setup(@lab, @setup) }
  prove if @marks == Marks {} and @lab.outcome() is none { controls == @setup.settings.controls() }
  @lab.tick(controls)
}

spec fn has_settings(controls: Controls, setup: Setup) -> Bool {
  controls.policy.slow_below == setup.settings.slow_below
    and controls.policy.fast_above == setup.settings.fast_above
    and controls.throttle == setup.settings.throttle
}

// Asking leaves no mark if it can't be done, or the keeper is already at it.
pub fn Run.clear_memory(edit self) {
  spec starts = (old @lab).can_clear_memory() and not (old @lab).keeper.is_clearing()
  claim if starts { @lab.keeper.is_clearing() } else { identical(self, old self) }
  claim @marks == Marks { ..old @marks, adjusted: old @marks.adjusted or starts }
  claim @setup == old @setup

  if not @lab.can_clear_memory() or @lab.keeper.is_clearing() { return }
  @marks.adjusted = true
  @lab.clear_memory()
}

// What the run comes to if it stops here.
pub fn Run.figures(self) -> Figures { figures_of(@lab) }

pub fn figures_of(lab: Lab) -> Figures {
  Figures {
    ending: match lab.outcome() {
      some(:rang_the_bell) => :rang_the_bell
      some(:filled_the_flask) => :filled_the_flask
      some(:went_bankrupt) => :went_bankrupt
      none => :gave_up
    },
    seconds: lab.ticks / ticks_per_second,
    measured: lab.keeper.memory.measured,
    waste: lab.ledger.waste,
  }
}
