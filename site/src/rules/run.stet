// A lab, with the record of how it was set up and whether the student has had a hand in it since.
import json { Json }
import ./lab { Controls, Lab, ticks_per_second }
import ./setup { Settings, Setup }

pub data Marks { by_hand: Bool = false, lure: Bool = false, adjusted: Bool = false }
pub Marks is Json

pub table Ending   | label: Str {
  rang_the_bell    | "Rang the bell"
  filled_the_flask | "Filled the flask"
  went_bankrupt    | "Went bankrupt"
  gave_up          | "Gave up"
  out_of_time      | "Out of time"
}

pub Ending is Json

pub data Figures { ending: Ending, seconds: Int, measured: Int, waste: Int }
pub Figures is Json

pub type Run { pub readonly lab: Lab, pub readonly setup: Setup, pub readonly marks: Marks }

// The speeds and the throttle aren't settled until the first tick.
pub fn Run.new(setup: Setup) -> Run {
  Run { lab: Lab(setup.gas, flask_kelvin: setup.settings.flask_kelvin), setup, marks: Marks {} }
}

pub fn Run.tick(edit self, controls: Controls) {
  require controls.policy.slow_below <= controls.policy.fast_above

  settings = Settings.of(@setup.settings.flask_kelvin, controls)
  if @lab.ticks == 0 { @setup.settings = settings }
  if @lab.outcome() is none {
    if controls.operator != :keeper { @marks.by_hand = true }
    if controls.lure is not none { @marks.lure = true }
    if settings != @setup.settings or not controls.policy.clears_when_full {
      @marks.adjusted = true
    }
  }

  @lab.tick(controls)
}

// Asking leaves no mark if it can't be done, or the keeper is already at it.
pub fn Run.clear_memory(edit self) {
  if not @lab.can_clear_memory() or @lab.keeper.is_clearing() { return }
  @marks.adjusted = true
  @lab.clear_memory()
}

// What the run comes to if it stops here.
pub fn Run.figures(self) -> Figures {
  Figures {
    ending: match @lab.outcome() {
      some(:rang_the_bell) => :rang_the_bell
      some(:filled_the_flask) => :filled_the_flask
      some(:went_bankrupt) => :went_bankrupt
      none => :gave_up
    },
    seconds: @lab.ticks / ticks_per_second,
    measured: @lab.keeper.memory.measured,
    waste: @lab.ledger.waste,
  }
}
