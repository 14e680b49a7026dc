// The run that's going on. None of it is on the GPU, so it carries on if the browser takes that
// away.
import browser
import ./desk
import ./picture/scene { Scene }
import ./rules/lab { Lab, ticks_per_second }

// A hidden tab gets no frames, so the time between two of them has to be limited.
const longest_frame_seconds = 0.25

// Every visit opens on the same run, until the student changes something.
pub const first_seed = 7

pub var run = Lab(first_seed)
var picture = Scene(Lab(first_seed))

pub live weight_center = @picture.weight_center()

// The part of a tick that has passed, but hasn't been played yet.
var unspent_ticks = 0.0

pub fn advance(seconds: F64) {
  @unspent_ticks += min(seconds, longest_frame_seconds) * desk.pace.rate * F64(ticks_per_second)
  while @unspent_ticks >= 1.0 {
    @unspent_ticks -= 1.0
    @run.tick(desk.controls)
    @picture.follow(@run, desk.controls)
  }
}

pub fn draw(canvas: HTMLCanvasElement) {
  @picture.draw(canvas, @run, desk.controls, F32(@unspent_ticks))
}

pub fn clear_memory() { @run.clear_memory() }
