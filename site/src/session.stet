// The page's state: the run that's going on, and how the student has set its controls. None of it
// is on the GPU, so a run carries on if the browser takes that away.
import browser
import ./picture/scene { Scene }
import ./rules/lab { Controls, Lab, ticks_per_second }

// A hidden tab gets no frames, so the time between two of them has to be limited.
const longest_frame_seconds = 0.25

// Every visit opens on the same run, until the student changes something.
pub const first_seed = 7

pub var run = Lab(first_seed)
pub var controls = Controls {}
var picture = Scene(Lab(first_seed))

pub live weight_center = @picture.weight_center()

// The part of a tick that has passed, but hasn't been played yet.
var unspent_ticks = 0.0

pub fn advance(seconds: F64) {
  @unspent_ticks += min(seconds, longest_frame_seconds) * F64(ticks_per_second)
  while @unspent_ticks >= 1.0 {
    @unspent_ticks -= 1.0
    @run.tick(@controls)
    @picture.follow(@run, @controls)
  }
}

pub fn draw(canvas: HTMLCanvasElement) {
  @picture.draw(canvas, @run, @controls, F32(@unspent_ticks))
}
