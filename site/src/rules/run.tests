import ./gas { Vector }
import ./keeper { Policy }
import ./ledger { FlaskKelvin }
import ./setup { GasNumber, Settings, usual_settings }

const usual = Controls {}
const first = Setup { gas: 7, settings: usual_settings }

fn Run.play(edit self, ticks: Int, controls: Controls) {
  for _ in 0..ticks { @tick(controls) }
}

// Each way to have a hand in any tick, and the mark that it leaves.
const handling: List<(Controls, Marks)> = [
  (Controls { operator: :student(none) }, Marks { by_hand: true }),
  (Controls { lure: Vector { x: 0.0, y: 0.0 } }, Marks { lure: true }),
  (Controls { policy: Policy { clears_when_full: false } }, Marks { adjusted: true }),
]

const other_settings: List<Controls> = [
  Controls { throttle: 55 },
  Controls { policy: Policy { slow_below: 370 } },
  Controls { policy: Policy { fast_above: 550 } },
]

// All that leaves a mark once the clock shows 10.
const meddling = handling + other_settings.map(controls => (controls, Marks { adjusted: true }))

test "after ten seconds, one tick of meddling marks a run for good, and leaves its setup as it was" {
  (controls, marks) = each(meddling)
  var run = Run(first)
  run.play(600, usual)
  expect run.marks == Marks {}
  run.tick(controls)
  run.play(10, usual)
  expect run.marks == marks and run.setup == first
}

test "up to the last tick of second 9, other speeds or throttle are the setup's, and leave no mark" {
  controls = each(other_settings)
  ticks = each(1, 599)
  var run = Run(first)
  run.play(ticks, usual)
  expect run.is_setup_open()
  run.play(600 - ticks, controls)
  expect not run.is_setup_open() and run.lab.ticks == 600
  expect run.setup.settings.controls() == controls and run.marks == Marks {}
}

// If the change only took effect from then on, this would ring in 115 seconds.
test "a run that's changed at the last moment ends just as its setup does from the start" {
  set_time_limit(120s)
  var run = Run(first)
  run.play(599, usual)
  while run.lab.outcome() is none { run.tick(Controls { throttle: 100 }) }
  expect run.marks == Marks {}
  expect run.figures() == Figures { ending: :rang_the_bell, seconds: 75, measured: 235, waste: 523 }
}

// A change to the sliders, in their own steps, and how many ticks it lasts.
data Change { one_speed: SpeedStep, other_speed: SpeedStep, throttle: ThrottleStep, ticks: Stay }
type SpeedStep = Int where 10 <= it <= 90
type ThrottleStep = Int where 0 <= it <= 20
type Stay = Int where 1 <= it <= 200

fn Change.controls(self) -> Controls {
  speeds = [@one_speed * 10, @other_speed * 10].sorted()
  Controls {
    policy: Policy { slow_below: speeds[0], fast_above: speeds[1] },
    throttle: @throttle * 5,
  }
}

test "whatever she tries in ten seconds, the lab is one that had her last choice all along" (
  gas: GasNumber,
  flask_kelvin: FlaskKelvin,
  changes: (Change, Change, Change),
) {
  set_time_limit(5m)
  var run = Run(Setup { gas, settings: Settings { ..usual_settings, flask_kelvin } })
  for change in [changes.0, changes.1, changes.2] { run.play(change.ticks, change.controls()) }

  var twin = Lab(gas, flask_kelvin: flask_kelvin)
  for _ in 0..changes.0.ticks + changes.1.ticks + changes.2.ticks {
    twin.tick(changes.2.controls())
  }

  expect run.lab == twin and run.marks == Marks {} and run.lab.outcome() is none
  expect run.setup == Setup { gas, settings: Settings.of(flask_kelvin, changes.2.controls()) }
}

test "an early change keeps an earlier mark, and all that her hand did to the lab" {
  (handled, marks) = each(handling)
  var run = Run(first), twin = Lab(7)
  for (ticks, controls) in [(10, usual), (60, handled), (400, usual), (9, other_settings[0])] {
    run.play(ticks, controls)
    for _ in 0..ticks { twin.tick(controls) }
  }

  expect run.marks == marks and run.setup.settings.throttle == 55 and run.lab == twin
}

test "an early change doesn't undo a clearing that she has just started, or its mark" {
  var run = Run(first)
  while run.lab.keeper.memory.slots.size < 3 { run.tick(usual) }
  run.clear_memory()
  run.play(10, Controls { throttle: 75 })
  expect run.marks == Marks { adjusted: true } and run.setup.settings.throttle == 75
  expect run.lab.keeper.memory.cleared >= 3
}

test "the first tick's speeds and throttle are the setup's" {
  var run = Run(Setup { gas: 9, settings: Settings { ..usual_settings, flask_kelvin: 40 } })
  run.play(10, Controls { policy: Policy { slow_below: 200, fast_above: 720 }, throttle: 25 })
  settings = Settings { flask_kelvin: 40, slow_below: 200, fast_above: 720, throttle: 25 }
  expect run.setup == Setup { gas: 9, settings } and run.marks == Marks {}
}

test "a first tick with \"Clear when full\" off is marked, since no setup has that" {
  var run = Run(first)
  run.tick(Controls { policy: Policy { clears_when_full: false } })
  expect run.marks == Marks { adjusted: true }
}

test "asking for a clearing only marks a run if it starts one" {
  var run = Run(first)
  run.clear_memory()
  while not run.lab.keeper.is_clearing() { run.tick(usual) }
  run.clear_memory()
  expect run.marks == Marks {}

  while run.lab.keeper.is_clearing() or run.lab.keeper.memory.slots.size < 3 { run.tick(usual) }
  run.clear_memory()
  expect run.marks == Marks { adjusted: true } and run.lab.keeper.is_clearing()
}

test "nothing after the bell leaves a mark, or changes the figures" {
  set_time_limit(120s)
  var run = Run(first)
  while run.lab.outcome() is none { run.tick(usual) }
  for (controls, _) in meddling { run.play(30, controls) }
  run.clear_memory()
  expect run.marks == Marks {} and run.setup == first
  expect run.figures()
    == Figures { ending: :rang_the_bell, seconds: 163, measured: 446, waste: 1_388 }
}
