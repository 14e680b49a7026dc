import ./gas { Vector }
import ./keeper { Policy }
import ./setup { usual_settings }

const usual = Controls {}
const first = Setup { gas: 7, settings: usual_settings }

fn Run.play(edit self, ticks: Int, controls: Controls) {
  for _ in 0..ticks { @tick(controls) }
}

// Each way to have a hand in a tick, and the mark that it leaves.
const meddling: List<(Controls, Marks)> = [
  (Controls { operator: :student(none) }, Marks { by_hand: true }),
  (Controls { lure: Vector { x: 0.0, y: 0.0 } }, Marks { lure: true }),
  (Controls { throttle: 55 }, Marks { adjusted: true }),
  (Controls { policy: Policy { slow_below: 370 } }, Marks { adjusted: true }),
  (Controls { policy: Policy { fast_above: 550 } }, Marks { adjusted: true }),
  (Controls { policy: Policy { clears_when_full: false } }, Marks { adjusted: true }),
]

test "one tick of meddling marks a run for good, and leaves its setup as it was" {
  (controls, marks) = each(meddling)
  var run = Run(first)
  run.play(10, usual)
  expect run.marks == Marks {}
  run.tick(controls)
  run.play(10, usual)
  expect run.marks == marks and run.setup == first
}

test "the first tick settles the speeds and the throttle" {
  var run = Run(Setup { gas: 9, settings: Settings { ..usual_settings, flask_kelvin: 40 } })
  run.play(10, Controls { policy: Policy { slow_below: 200, fast_above: 720 }, throttle: 25 })
  settings = Settings { flask_kelvin: 40, slow_below: 200, fast_above: 720, throttle: 25 }
  expect run.setup == Setup { gas: 9, settings } and run.marks == Marks {}
}

test "a first tick with \"Clear when full\" off is marked, since no setup has that" {
  var run = Run(first)
  run.tick(Controls { policy: Policy { clears_when_full: false } })
  expect run.marks == Marks { adjusted: true }
}

test "asking for a clearing only marks a run if it starts one" {
  var run = Run(first)
  run.clear_memory()
  while not run.lab.keeper.is_clearing() { run.tick(usual) }
  run.clear_memory()
  expect run.marks == Marks {}

  while run.lab.keeper.is_clearing() or run.lab.keeper.memory.slots.size < 3 { run.tick(usual) }
  run.clear_memory()
  expect run.marks == Marks { adjusted: true } and run.lab.keeper.is_clearing()
}

test "nothing after the bell leaves a mark, or changes the figures" {
  set_time_limit(120s)
  var run = Run(first)
  while run.lab.outcome() is none { run.tick(usual) }
  for (controls, _) in meddling { run.play(30, controls) }
  run.clear_memory()
  expect run.marks == Marks {} and run.setup == first
  expect run.figures()
    == Figures { ending: :rang_the_bell, seconds: 163, measured: 446, waste: 1_388 }
}
