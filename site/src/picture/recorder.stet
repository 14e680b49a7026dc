// A pen recorder on the wall, which traces both temperatures and the height of the weight.
import shading { Rgb, Vec2, saturate, srgb, vec2 }
import ./colors { brass, ink, paper }
import ./drawing { Drawing }
import ./forms { disc, rod, slab }
import ./pose { Pose }

pub const center = vec2(-48, -40)

const half_size = vec2(19.5, 10)
const seconds_shown = 150
const blue_ink = srgb(0x1660b0)
const red_ink = srgb(0xc03410)
const gold_ink = srgb(0xd09a10)

// It keeps a pose for each second, and once the paper is full, it winds the oldest off.
pub type Recorder { poses: List<Pose> } where poses.size >= 1

pub fn Recorder.new(first: Pose) -> Recorder { Recorder { poses: [first] } }

pub fn Recorder.add(edit self, pose: Pose) {
  if @poses.size > seconds_shown { _ = @poses.remove(0) }
  @poses.push(pose)
}

pub fn Recorder.draw(self, edit art: Drawing) {
  draw_paper(edit art)
  for second, pose in @poses {
    art.paint(rod(plotted(second, 0), plotted(second, pose.lift), 0.2), gold_ink, 0.4)
  }

  now = @poses.size - 1
  art.metal(rod(plotted(now, 0) + vec2(0, 2), plotted(now, 1) - vec2(0, 2), 0.22), colors.iron)
  draw_trace(edit art, @poses.map(pose => pose.left_kelvin), blue_ink)
  draw_trace(edit art, @poses.map(pose => pose.right_kelvin), red_ink)
}

fn draw_paper(edit art: Drawing) {
  sheet = slab(center, half_size + vec2(2.5, 1.5))
  art.shadow(sheet)
  art.paint(sheet, paper * 0.7)
  for line in 0..=6 {
    art.paint(rod(plotted(0, F32(line) / 6), plotted(seconds_shown, F32(line) / 6), 0.06), ink, 0.3)
  }

  for second in 0..=seconds_shown by 30 {
    art.paint(rod(plotted(second, 0), plotted(second, 1), 0.06), ink, 0.3)
  }

  for x in [-sheet.half_size.x, sheet.half_size.x] {
    art.metal(rod(center + vec2(x, -12), center + vec2(x, 12), 1.1), brass)
  }
}

// The paper's height covers 150 K to 450 K.
fn draw_trace(edit art: Drawing, kelvins: [F32], color: Rgb) {
  points = List.filled_by(kelvins.size, second => plotted(second, (kelvins[second] - 150) / 300))
  for second in 1..points.size {
    art.paint(rod(points[second - 1], points[second], 0.3), color)
  }

  if points.last() is some(pen) { art.clay(disc(pen, 0.75), color) }
}

fn plotted(second: Int, height: F32) -> Vec2 {
  center + half_size * vec2(F32(second) / F32(seconds_shown) * 2 - 1, 1 - saturate(height) * 2)
}
