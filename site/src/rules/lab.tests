import ./memory { Slot }

const by_hand = Controls { operator: :student(none) }

type Speed = Int where 0 <= it <= 1_000
type Move = operate(Operator) | admit(slow: Speed, fast: Speed) | throttle(Throttle) | clear

fn Lab.run(edit self, seconds: Int, controls: Controls) {
  for _ in 0..seconds * ticks_per_second {
    if @outcome() is none { @tick(controls) }
  }
}

test "left to itself, the keeper heats the right room, cools the left, and usually rings the bell" {
  set_time_limit(10m)
  var wins = 0
  for seed in 1..=100 {
    var lab = Lab(seed)
    lab.run(240, Controls {})
    if lab.outcome() == Outcome.rang_the_bell { wins += 1 }
    expect lab.kelvin(:left) is some(left) and left < 250
    expect lab.kelvin(:right) is some(right) and right > 300
    expect lab.ledger.waste > 300
  }

  expect wins >= 87
}

// These figures were taken from the program as it was before the flask could be chosen.
test "with the flask at 2 K, a run ends just as it always has" {
  set_time_limit(120s)
  (seed, ticks, measured, waste) = each(
    (1, 9_675, 449, 1_388),
    (5, 4_181, 179, 379),
    (6, 14_865, 672, 3_002),
    (7, 9_781, 446, 1_388),
    (9, 12_216, 546, 1_972),
  )
  var lab = Lab(seed, flask_kelvin: 2)
  lab.run(250, Controls {})
  expect (lab.ticks, lab.keeper.memory.measured, lab.ledger.waste) == (ticks, measured, waste)
}

test "a warmer flask loses the run that a cold one wins" {
  set_time_limit(120s)
  (kelvin, outcome, seconds, measured, waste) =
    each((4, Outcome.filled_the_flask, 184, 504, 3_009), (298, Outcome.went_bankrupt, 37, 25, 207))
  var lab = Lab(7, flask_kelvin: kelvin)
  expect (lab.ledger.flask_kelvin(), lab.ledger.waste) == (kelvin, 0)
  lab.run(240, Controls {})
  expect lab.outcome() == outcome and lab.ticks / 60 == seconds
  expect (lab.keeper.memory.measured, lab.ledger.waste) == (measured, waste)
}

test "a keeper who refuses nearly everything wastes more than it earns" {
  set_time_limit(120s)
  var lab = Lab(1)
  lab.run(400, Controls { policy: Policy { slow_below: 200, fast_above: 720 } })
  expect lab.outcome() == Outcome.filled_the_flask
}

// The next tick has a stroke that would ring the bell, and one more clearing would fill the flask.
fn neck_and_neck() -> Lab {
  var lab = Lab(1)
  lab.run(30, Controls {})
  loop {
    var next = copy lab
    next.tick(by_hand)
    if (next.stroke?.work else 0) > 30 { break }
    lab = next
  }

  while lab.ledger.weight < 2_999 or lab.ledger.waste < 2_990 {
    for id in 0..140 {
      if lab.ledger.weight < 2_999 { lab.ledger.lift(id, 1) }
      if lab.ledger.waste < 2_990 { _ = lab.ledger.pay_for_clearing() }
    }
  }

  lab
}

test "a run is lost if the flask fills first, even within one tick" {
  var thrifty = neck_and_neck(), wasteful = neck_and_neck()
  thrifty.tick(by_hand)
  expect thrifty.outcome() == Outcome.rang_the_bell

  wasteful.clear_memory()
  wasteful.tick(by_hand)
  expect wasteful.ledger.waste >= 3_000
  expect wasteful.outcome() == Outcome.filled_the_flask
}

test "a keeper whose memory isn't cleared stops opening doors, until it is" {
  frugal = Controls { policy: Policy { clears_when_full: false } }
  var lab = Lab(1)
  lab.run(30, frugal)
  for _ in 0..600 {
    lab.tick(frugal)
    expect lab.airlock == Airlock()
  }

  expect (lab.keeper.memory.measured, lab.ledger.waste) == (24, 0)

  lab.clear_memory()
  lab.run(30, frugal)
  expect (lab.keeper.memory.measured, lab.ledger.waste) == (48, 48)
}

test "asking to clear an empty memory doesn't cost the keeper a measurement" {
  var lab = Lab(7)
  lab.clear_memory()
  lab.tick(Controls {})
  expect lab.keeper.memory.measured == 1
}

test "asking to clear does nothing once the weight can't pay, or the run has ended" {
  set_time_limit(120s)
  (throttle, seconds, weight) = each((0, 60, 0), (50, 240, 3_000))
  var lab = Lab(1)
  lab.run(seconds, Controls { throttle })
  expect lab.ledger.weight == weight and not lab.keeper.memory.slots.is_empty()
  expect not lab.can_clear_memory()

  lab.clear_memory()
  expect not lab.keeper.is_clearing()
}

test "the student can ferry molecules across by hand, for a slot each time that a door opens" {
  var lab = Lab(1)
  lab.run(5, by_hand)
  expect lab.gas.inside(:right).all(id => id % 2 == 1)

  for _ in 0..8 {
    for door in Side.all { lab.run(1, Controls { operator: :student(door) }) }
  }

  expect lab.gas.inside(:right).any(id => id % 2 == 0)
  expect lab.keeper.memory.slots == List.filled(16, Slot.opening)
}

test "holding a door open for ten minutes lifts nothing" {
  set_time_limit(120s)
  var lab = Lab(7)
  lab.run(600, Controls { operator: :student(Side.left), throttle: 100 })
  expect (lab.ledger.weight, lab.ledger.waste) == (280, 0)
  expect (lab.keeper.memory.measured, lab.keeper.memory.cleared) == (1, 0)
}

test "swapping the doors blindly never rings the bell, and the run is lost within the hour" {
  set_time_limit(5m)
  var lab = Lab(each(7..=10))
  for turn in 0..1_800 {
    lab.run(2, Controls { operator: :student(Side.all[turn % 2]), throttle: 100 })
  }

  expect lab.outcome() is some(outcome) and outcome != :rang_the_bell
}

test "the 24th door that she opens fills the memory, and the 25th waits for it to be cleared" {
  var lab = Lab(7), controls = Controls { throttle: 0, policy: Policy { clears_when_full: false } }
  for turn in 0..24 {
    door = Side.all[turn % 2]
    controls.operator = :student(door)
    lab.run(1, controls)
    expect lab.keeper.memory.measured == turn + 1 and lab.airlock.opening(door) == 4
  }

  controls.operator = :student(Side.left)
  lab.run(61, controls)
  expect lab.keeper.memory.is_full() and lab.airlock == Airlock() and lab.outcome() is none

  lab.clear_memory()
  while lab.keeper.is_clearing() {
    expect lab.airlock == Airlock()
    lab.tick(controls)
  }

  lab.run(1, controls)
  expect lab.airlock.opening(:left) == 4 and (lab.ledger.weight, lab.ledger.waste) == (232, 48)
  expect (lab.keeper.memory.measured, lab.keeper.memory.cleared) == (25, 24)
}

test "catching a door before it has shut fills no slot, even if there's none to fill" {
  var lab = Lab(1)
  holding = Controls { operator: :student(Side.left) }
  lab.run(1, holding)
  if each("idle", "clearing") == "clearing" { lab.clear_memory() }
  for _ in 0..3 { lab.tick(by_hand) }
  lab.tick(holding)
  expect (lab.airlock.opening(:left), lab.keeper.memory.measured) == (2, 1)
}

test "\"Clear when full\" works by hand, and the door that filled the memory still opens" {
  var lab = Lab(1)
  for turn in 0..24 {
    lab.run(1, Controls { operator: :student(Side.all[turn % 2]), throttle: 0 })
  }

  expect lab.airlock.opening(:right) == 4 and lab.keeper.is_clearing()

  lab.run(1, Controls { ..by_hand, throttle: 0 })
  expect lab.keeper.memory.slots.is_empty() and (lab.ledger.weight, lab.ledger.waste) == (232, 48)
}

test "once a run has ended, she opens doors freely" {
  var lab = neck_and_neck()
  lab.tick(by_hand)
  memory = lab.keeper.memory
  for turn in 0..30 {
    door = Side.all[turn % 2]
    for _ in 0..8 { lab.tick(Controls { operator: :student(door) }) }
    expect lab.airlock.opening(door) == 4
  }

  expect (lab.keeper.memory.measured, lab.keeper.memory.cleared)
    == (memory.measured, memory.cleared)
}

test "the lure draws molecules in through an open door" {
  open = Controls { operator: :student(Side.left) }
  var lured = Lab(1), alone = Lab(1)
  lured.run(10, Controls { ..open, lure: Vector { x: -2_000.0, y: 0.0 } })
  alone.run(10, open)
  expect lured.gas.inside(:left).size < alone.gas.inside(:left).size - 5
}

fn make(move: Move, edit lab: Lab, edit controls: Controls) {
  match move {
    :operate(operator) => controls.operator = operator
    :admit(slow, fast) => controls.policy = Policy { slow_below: slow, fast_above: fast }
    :throttle(throttle) => controls.throttle = throttle
    :clear => lab.clear_memory()
  }
}

const idle = Controls { throttle: 0 }

// It's a few seconds from filling its memory with nothing left to pay for clearing.
fn nearly_jammed() -> Lab {
  var lab = Lab(7)
  lab.run(52, idle)
  lab
}

test "paying for a slot ends the countdown, and a later jam has its full 30 seconds" {
  var lab = nearly_jammed()
  lab.run(23, idle)
  expect (lab.ledger.weight, lab.seconds_left()) == (0, 10)

  while lab.ledger.weight == 0 { lab.tick(Controls { throttle: 100 }) }
  expect lab.seconds_left() is none

  while lab.seconds_left() is none { lab.tick(idle) }
  for _ in 0..30 * 60 - 1 { lab.tick(idle) }
  expect lab.outcome() is none
  lab.tick(idle)
  expect lab.outcome() == Outcome.went_bankrupt

  // It's too late for the throttle now.
  weight = lab.ledger.weight
  for _ in 0..600 { lab.tick(Controls { throttle: 100 }) }
  expect lab.outcome() == Outcome.went_bankrupt and lab.ledger.weight == weight
}

test "with the speeds at 100 and 900, the first run goes bankrupt" {
  var lab = Lab(7)
  lab.run(240, Controls { policy: Policy { slow_below: 100, fast_above: 900 } })
  expect lab.outcome() == Outcome.went_bankrupt
}

test "whatever she does, a run is lost just when it has been jammed for 30 unbroken seconds" (
  moves: [Move; 4],
) {
  set_time_limit(5m)
  var lab = nearly_jammed(), controls = idle, jammed_since: Int? = none
  for move in moves {
    make(move, edit lab, edit controls)
    for _ in 0..12 * 60 {
      lab.tick(controls)
      is_jammed =
        lab.keeper.memory.slots.size == 24 and lab.ledger.weight < lab.ledger.clearing_price()
      jammed_since = if is_jammed { jammed_since else lab.ticks } else { none }
      is_due = jammed_since is some(start) and lab.ticks - start == 30 * 60
      expect (lab.outcome() is not none) == (is_due or lab.ledger.weight == 3_000)
    }
  }
}

test "whatever the student does, no molecule gets across without stopping in the chamber" (
  seed: u8,
  moves: [Move; 6],
) {
  set_time_limit(120s)
  var lab = Lab(seed), controls = Controls {}
  for move in moves {
    make(move, edit lab, edit controls)
    for _ in 0..30 {
      before = lab.gas.molecules.map(molecule => molecule.place.zone())
      lab.tick(controls)
      for id, molecule in lab.gas.molecules {
        if before[id] is :room(side) { expect molecule.place.zone() != :room(side.opposite()) }
      }
    }
  }
}
