// The trial that's going on. It's played by a worker, which shares nothing with the run on show.
import worker
import widgets/toasts
import ./archive
import ./next_run
import ./rules/run { Figures }
import ./rules/setup { Settings, Setup }
import ./rules/trial { Trial, gas_count, play }

var gases_played = 0

action run_trial(settings: Settings) {
  skip if running

  var runs = List<Figures>()
  for gas in 1..=gas_count {
    @gases_played = runs.size
    setup = Setup { gas, settings }
    figures = await worker.run(() => play(setup)) else {
      toasts.show("The trial couldn’t be loaded. Try again.", duration: 8s)
      return
    }

    runs.push(figures)
  }

  finished = Trial { settings, runs }
  archive.add_trial(finished)
  toasts.show(
    "The trial is in the logbook: {finished.count(:rang_the_bell)} of {gas_count} rang the bell.",
    duration: 8s,
  )
}

// The row can take the focus, so that her place isn't lost when Cancel goes.
pub view TrialRunner() {
  <div class="trial" tabindex="-1">
    <button class="small" aria-disabled={run_trial.running} on.click={run_trial(next_run.settings)}>
      "Trial"
    </button>
    if run_trial.running {
      <progress aria-label="Gases played" max={gas_count} value={@gases_played}></progress>
      <span>"{@gases_played} of {gas_count}"</span>
      <button class="small" aria-label="Cancel trial" on.click={run_trial.stop()}>"Cancel"</button>
    } else {
      <span>"Try these settings on {gas_count} gases."</span>
    }
  </div>
}
