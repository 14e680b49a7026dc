import ./setup { usual_settings }

fn tried(settings: Settings) -> Trial {
  Trial { settings, runs: List.filled_by(20, index => play(Setup { gas: index + 1, settings })) }
}

// How many rang, filled the flask, went bankrupt and ran out of time.
fn Trial.counts(self) -> List<Int> {
  [Ending.rang_the_bell, :filled_the_flask, :went_bankrupt, :out_of_time].map(it => @count(it))
}

test "a trial counts each result, and gives the medians of the runs that rang" {
  set_time_limit(5m)
  (flask_kelvin, throttle, counts, seconds, waste) = each(
    (2, 50, [19, 1, 0, 0], some(141), some(1_028)),
    (2, 25, [18, 2, 0, 0], some(154), some(1_268)),
    (4, 50, [7, 13, 0, 0], some(117), some(1_420)),
    (298, 50, [0, 0, 20, 0], none, none),
  )
  trial = tried(Settings { ..usual_settings, flask_kelvin, throttle })
  expect trial.counts() == counts
  expect (trial.median_seconds(), trial.median_waste()) == (seconds, waste)
}

test "a trial's run is out of time after 600 seconds, though on show it would go on" {
  set_time_limit(10m)
  settings = Settings { flask_kelvin: 2, slow_below: 200, fast_above: 720, throttle: 10 }
  trial = tried(settings)
  expect trial.counts() == [0, 12, 5, 3]

  index = trial.runs.find_where(run => run.ending == :out_of_time) else panic("there are three")
  var run = Run(Setup { gas: index + 1, settings })
  for _ in 0..600 * 60 { run.tick(settings.controls()) }
  expect trial.runs[index] == Figures { ..run.figures(), ending: :out_of_time }
  expect trial.runs[index].seconds == 600

  for _ in 0..60 { run.tick(settings.controls()) }
  expect run.figures().seconds == 601
}

test "each median is taken by itself, and is the lower of two middle figures" {
  rang = [(90, 700), (300, 500), (100, 900), (200, 100)].map(((seconds, waste)) => {
    Figures { ending: :rang_the_bell, seconds, measured: 0, waste }
  })

  lost = List.filled(16, Figures { ending: :went_bankrupt, seconds: 37, measured: 25, waste: 7 })
  trial = Trial { settings: usual_settings, runs: lost + rang }
  expect (trial.median_seconds(), trial.median_waste()) == (some(100), some(500))
}

expect lower_median([]) is none
expect lower_median([5]) == 5
expect lower_median([9, 2, 2, 9]) == 2
expect lower_median([9, 1, 4]) == 4
