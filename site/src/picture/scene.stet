// The whole picture. A Scene watches the run and keeps what the animation needs, but never changes
// it.
import browser
import graphics as g
import shading { Rgb, Vec2, black, tanh, transparent }
import ../rules/airlock { Side }
import ../rules/engine { Stroke }
import ../rules/lab { Controls, Lab, ticks_per_second }
import ../rules/run { Run }
import ./backdrop { Backdrop }
import ./colors
import ./drawing { Drawing }
import ./flask
import ./histogram { Histogram }
import ./hoist
import ./imp
import ./layout
import ./molecules { Trails }
import ./piston
import ./pose { Pose, flask_level }
import ./recorder { Figure, Recorder }
import ./rooms
import ./slots
import ./sparks { Sparks }

// `cleared` is how many of the memory's slots it has seen cleared.
pub type Scene {
  trails: Trails,
  sparks: Sparks,
  histograms: List<Histogram>,
  recorder: Recorder,
  earlier_pose: Pose,
  pose: Pose,
  cleared: Int = 0,
  ticks: Int = 0,
}

pub fn Scene.new(lab: Lab) -> Scene {
  pose = Pose.of(lab, :keeper)
  Scene {
    trails: Trails(lab.gas),
    sparks: Sparks(),
    histograms: Side.all.map(room => Histogram(lab, room)),
    recorder: Recorder(lab),
    earlier_pose: pose,
    pose,
  }
}

// The scene for the next run, in which the weight sinks and the flask drains from where they were.
pub fn Scene.restarted(self, lab: Lab) -> Scene {
  // The flywheel finishes its turn, in place of spinning back through all that it has made.
  pose = Pose { ..@pose, strokes: @pose.strokes.floor_mod(2) - 2 }
  Scene { ..Scene(lab), earlier_pose: pose, pose }
}

// Call this after each of the run's ticks.
pub fn Scene.follow(edit self, run: Run, controls: Controls) {
  lab = run.lab
  if run.replayed_seconds is some(each_second) { @jump(lab, each_second) }

  @ticks += 1
  @trails.follow(lab.gas)
  (@earlier_pose, @pose) = (@pose, @pose.following(Pose.of(lab, controls.operator)))
  for edit chart in @histograms { chart.follow(lab) }
  if @ticks % ticks_per_second == 0 { @recorder.add(lab) }

  @sparks.tick()
  if lab.stroke is some(stroke) { @show_stroke(stroke) }
  for slot in @cleared..lab.keeper.memory.cleared {
    @sparks.send(slots.slot_center(slot), flask.mouth, colors.waste, arch: 9)
  }

  @cleared = lab.keeper.memory.cleared
}

// Once a run has been played again, this drops whatever would show events that now never happened.
// The histograms and the rest of the pose only show how things stand, so they can ease to the new
// lab as they do in any tick. `ticks` stays because the run's clock does.
fn Scene.jump(edit self, lab: Lab, each_second: [Lab]) {
  // Trails would streak from the old places to the new ones.
  @trails = Trails(lab.gas)

  // The old run's strokes and clearings leave no sparks or waste, and the replay's send no sparks.
  @sparks = Sparks()
  @pose.waste = flask_level(lab)
  @cleared = lab.keeper.memory.cleared

  @recorder = Recorder(each_second[0])
  for earlier in each_second[1..] { @recorder.add(earlier) }
}

// Heat goes into the cylinder, and comes out as work and as cooler heat.
fn Scene.show_stroke(edit self, stroke: Stroke) {
  @sparks.send(@trails.point(stroke.giver, 1), piston.cylinder_head, colors.hot)
  @sparks.send(piston.cylinder_head, @trails.point(stroke.taker, 1), colors.cold)
  @sparks.send(piston.axle, hoist.winch, colors.work)
}

pub fn Scene.weight_center(self) -> Vec2 { hoist.weight_center(@pose.lift) }

pub fn Scene.chart_figures(self) -> List<Figure> { @recorder.figures() }

// `progress` is how far the frame is from the last tick but one to the last, from 0 to 1.
pub fn Scene.draw(self, canvas: HTMLCanvasElement, lab: Lab, controls: Controls, progress: F32) {
  var frame = g.Frame.new(canvas)
  camera = layout.camera(F32(frame.width) / F32(frame.height))
  pixel_size = camera.size.y / F32(frame.height)
  pose = @earlier_pose.mix(@pose, progress)
  seconds = (F32(@ticks) + progress) / F32(ticks_per_second)
  backdrop = Backdrop { left_kelvin: pose.left_kelvin, right_kelvin: pose.right_kelvin, seconds }
  art = @drawing(lab, controls, pose, progress, seconds)

  light = frame.render_to_texture(frame.width, frame.height, transparent, (edit pass) => {
    pass.camera = camera
    pass.fill(pixel => backdrop.color_at(pixel.position_2d()))
    art.draw(edit pass, pixel_size)
  })

  frame.render_to_screen(black, (edit pass) => {
    pass.fill(pixel => developed(pixel.sample(light, pixel.uv).rgb()))
  })
}

// Lets bright colors level off gently, as they do on film.
fn developed(light: Rgb) -> Rgb { light.map(amount => tanh(min(amount, 4) * 1.25)) }

fn Scene.drawing(
  self,
  lab: Lab,
  controls: Controls,
  pose: Pose,
  progress: F32,
  seconds: F32,
) -> Drawing {
  var art = Drawing()
  hoist.draw_belt(edit art, pose)
  rooms.draw_legs(edit art)
  for chart in @histograms { chart.draw(edit art, controls.policy) }
  @recorder.draw(edit art)
  molecules.draw(edit art, @trails, lab.ledger, progress)
  rooms.draw_walls(edit art)
  piston.draw(edit art, pose)
  hoist.draw(edit art, pose, seconds)
  for side in Side.all { rooms.draw_door(edit art, side, pose.door(side)) }
  flask.draw(edit art, pose.waste, seconds)
  slots.draw(edit art, lab.keeper.memory)
  slots.draw_threads(edit art, lab.keeper.memory, @trails, progress)
  imp.draw(edit art, pose, seconds)
  if controls.lure is some(lure) {
    molecules.draw_lure(edit art, layout.from_grains(lure), seconds)
  }

  @sparks.draw(edit art, progress)
  art
}
