// Runs start by themselves, and would push her experiments out of the logbook if all were logged.
import browser

pub const most_runs_logged = 10

// Since her last click, touch or key, or since the page opened.
var runs_ended = 0

// These listeners capture, since a dialog keeps its events from the rest of the page.
pub fn watch_for_her() {
  window.on_pointerdown(_ => @runs_ended = 0, capture: true)

  // A screen reader may click with no pointer, and a key may be held down with nobody there.
  window.on_click(_ => @runs_ended = 0, capture: true)
  window.on_keydown(event => if not event.repeat { @runs_ended = 0 }, capture: true)
}

pub fn count_run() { @runs_ended += 1 }

// Whether the run that was counted last may be logged.
pub fn allows_logging() -> Bool { @runs_ended <= most_runs_logged }
