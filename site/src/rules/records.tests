import ./lab { Controls }
import ./setup { usual_settings }

test "the logbook keeps its latest 100 runs and 20 trials, and numbers each kind by itself" {
  var records = Records(), run = Run(Setup { gas: 7, settings: usual_settings })
  records.add_run(run)
  expect records.runs.is_empty()

  run.tick(Controls {})
  for _ in 0..103 { records.add_run(run) }
  for _ in 0..22 {
    records.add_trial(Trial { settings: usual_settings, runs: List.filled(20, run.figures()) })
  }

  expect records.runs.map(entry => entry.number) == List.filled_by(100, index => index + 4)
  expect records.trials.map(entry => entry.number) == List.filled_by(20, index => index + 3)
}
