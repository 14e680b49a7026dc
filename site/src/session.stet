// The run that's going on. None of it is on the GPU, so it carries on if the browser takes that
// away.
import browser
import widgets/toasts
import ./absence
import ./archive
import ./desk
import ./next_run
import ./picture/scene { Scene }
import ./rules/lab { ticks_per_second }
import ./rules/run { Figures, Run }
import ./rules/setup { Setup, first_gas, usual_settings }

// A hidden tab gets no frames, so the time between two of them has to be limited.
const longest_frame_seconds = 0.25

// A finished run stays on show for this long, and then the next one starts.
const interval_ticks = 8 * ticks_per_second

pub var run = Run(Setup { gas: first_gas, settings: usual_settings })
var picture = Scene(@run.lab)
var ticks_since_end = 0

pub live weight_center = @picture.weight_center()
pub live chart_figures = @picture.chart_figures()

// The part of a tick that has passed, but hasn't been played yet.
var unspent_ticks = 0.0

pub fn advance(seconds: F64) {
  @unspent_ticks += min(seconds, longest_frame_seconds) * desk.pace.rate * F64(ticks_per_second)
  while @unspent_ticks >= 1.0 {
    @unspent_ticks -= 1.0
    tick()
  }
}

fn tick() {
  @run.tick(desk.controls)
  @picture.follow(@run, desk.controls)
  if @run.lab.outcome() is none { return }

  @ticks_since_end += 1
  if @ticks_since_end == 1 { wind_up() }
  if @ticks_since_end == interval_ticks { start_anew() }
}

// Each run comes here once, as it ends or as she gives it up. One that she gives up shows that
// she's there, and is no news to her, so it's neither counted nor announced.
fn wind_up() {
  is_given_up = @run.lab.outcome() is none
  if not is_given_up { absence.count_run() }

  is_logged = is_given_up or absence.allows_logging()
  if is_logged { archive.add_run(@run) }
  if not is_given_up { announce(@run.figures(), is_logged) }
}

fn announce(figures: Figures, is_logged: Bool) {
  Figures { ending, seconds, waste, .. } = figures
  summary = "{ending.label} in {seconds} seconds, with {waste.with_commas()} wasted."
  toasts.show(if is_logged { summary } else { "{summary} It was not logged." }, duration: 8s)
}

pub fn start_anew() {
  start(Setup { gas: next_run.gas, settings: next_run.settings })
}

pub fn repeat(setup: Setup) {
  desk.set_controls(setup.settings.controls())
  start(setup)
}

fn start(setup: Setup) {
  if @run.lab.outcome() is none { wind_up() }
  @run = Run(setup)
  next_run.follow(setup)
  @ticks_since_end = 0

  // A paused picture can't ease from the old run to the new one.
  @picture = if desk.pace == :paused { Scene(@run.lab) } else { @picture.restarted(@run.lab) }
}

pub fn draw(canvas: HTMLCanvasElement) {
  @picture.draw(canvas, @run.lab, desk.controls, F32(@unspent_ticks))
}

pub fn clear_memory() { @run.clear_memory() }
