// What it means for a run to depend on its setup alone. This only serves the claims.
import ./lab { Controls, Lab }
import ./run { Marks, Run, figures_of }
import ./setup { Setup }

// The lab after this many ticks in which nobody has a hand, or none if one of them panics.
pub spec fn left_alone(setup: Setup, ticks: Int) -> Lab? {
  if ticks <= 0 { return started(setup) }
  ticked(try left_alone(setup, ticks - 1), setup.settings.controls())
}

// These two are optional so that a proof can read a panic as none.
fn started(setup: Setup) -> Lab? { Lab(setup.gas, flask_kelvin: setup.settings.flask_kelvin) }

pub fn ticked(lab: Lab, controls: Controls) -> Lab? {
  var next = copy lab
  next.tick(controls)
  next
}

// Once a run has ended, its molecules move on, so only its figures are compared.
pub spec fn follows_setup(lab: Lab, setup: Setup) -> Bool {
  twin = left_alone(setup, lab.ticks) else return false
  (lab.outcome() is not none or identical(lab, twin))
    and lab.outcome() == twin.outcome()
    and figures_of(lab) == figures_of(twin)
    and every ticks in 0..lab.ticks {
      left_alone(setup, ticks) is some(earlier) and earlier.outcome() is none
    }
}

// However they were watched or played, two unmarked runs of one setup end with the same figures.
pub proof fn ends_the_same_way(one: Run, other: Run) {
  require one.setup == other.setup and one.marks == Marks {} and other.marks == Marks {}
  require one.lab.outcome() is not none and other.lab.outcome() is not none
  claim one.figures() == other.figures()
}

// Whatever she does with the sliders before the clock shows 10, a tick leaves the same marks.
pub proof fn sliders_leave_no_early_mark(run: Run, one: Controls, other: Controls) {
  require run.figures().seconds < 10
  require one.operator == other.operator and (one.lure is none) == (other.lure is none)
  require one.policy.clears_when_full == other.policy.clears_when_full
  claim if marks_after(run, one) is some(marks) and marks_after(run, other) is some(others) {
    marks == others
  }
}

fn marks_after(run: Run, controls: Controls) -> Marks? {
  var next = copy run
  next.tick(controls)
  next.marks
}
