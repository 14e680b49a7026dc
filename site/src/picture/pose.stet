// The positions of the picture's moving parts. The rules move in whole steps, and these follow them
// smoothly.
import ../rules/airlock { Side, wide_open }
import ../rules/engine { notches_per_stroke }
import ../rules/lab { Lab, Operator, Outcome }
import ../rules/ledger { full_flask, full_lift, starting_kelvin }
import ../rules/memory
import ../rules/vessel

// `doors` and `gaze` run from -1 on the left to 1 on the right. One number stands for both doors,
// so that no blend of poses can show them open together. Apart from those, the temperatures and the
// engine's strokes, they all run from 0 to 1.
pub data Pose {
  doors: F32,
  left_kelvin: F32,
  right_kelvin: F32,
  strokes: F32,
  lift: F32,
  ringing: F32,
  waste: F32,
  gaze: F32,
  wakefulness: F32,
  worry: F32,
  forgetting: F32,
}

pub Pose is vector

// This share of the way is made up in each tick.
const easing: F32 = 0.07

pub fn Pose.of(lab: Lab, operator: Operator) -> Pose {
  Pose {
    doors: share(lab.airlock.opening(:right) - lab.airlock.opening(:left), wide_open),
    left_kelvin: kelvin_drawn(lab, :left),
    right_kelvin: kelvin_drawn(lab, :right),
    strokes: share(lab.engine.crank, notches_per_stroke),
    lift: share(lab.ledger.weight, full_lift),
    ringing: level(lab.outcome() == Outcome.rang_the_bell),
    waste: flask_level(lab),
    gaze: gaze_of(lab),
    wakefulness: level(operator == :keeper),
    worry: share(lab.keeper.memory.slots.size, memory.capacity).powi(4),
    forgetting: level(lab.keeper.is_clearing() and lab.outcome() is none),
  }
}

pub fn flask_level(lab: Lab) -> F32 { share(lab.ledger.waste, full_flask) }

// An empty room is drawn as the rooms are at the start, with neither glow nor frost.
fn kelvin_drawn(lab: Lab, room: Side) -> F32 { F32(lab.kelvin(room) else starting_kelvin) }

// The keeper looks at the latest molecule that it has measured, while that's in the passage.
fn gaze_of(lab: Lab) -> F32 {
  reading = lab.keeper.memory.slots.filter_map(slot => slot.current()).last() else return 0
  share(lab.gas.molecules[reading.molecule].place.x, vessel.door_x).clamp(-1, 1)
}

// The doors don't lag, or molecules would seem to pass through them.
pub fn Pose.following(self, goal: Pose) -> Pose { Pose { ..@mix(goal, easing), doors: goal.doors } }

pub fn Pose.mix(self, other: Pose, amount: F32) -> Pose { self + (other - self) * amount }

pub fn Pose.door(self, side: Side) -> F32 { max(@doors * F32(side.sign), 0) }

pub fn Pose.kelvin(self, side: Side) -> F32 {
  if side == :left { @left_kelvin } else { @right_kelvin }
}

fn level(is_on: Bool) -> F32 {
  if is_on { 1 } else { 0 }
}

fn share(part: Int, whole: Int) -> F32 { F32(part) / F32(whole) }
