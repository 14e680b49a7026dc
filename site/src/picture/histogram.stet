// A chart under each room counts its molecules by speed, and shades the speeds that the keeper lets
// out of it.
import shading { Vec2, mix, saturate, vec2 }
import ../rules/airlock { Side }
import ../rules/gas { speed_of }
import ../rules/keeper { Policy }
import ../rules/lab { Lab }
import ./colors
import ./drawing { Drawing }
import ./forms { rod, slab }
import ./layout { beside }

const bar_count = 20
const speeds_per_bar = 50
const half_size = vec2(21, 10.5)
const plot_width: F32 = 39
const plot_height: F32 = 16

// The counts are averaged over the last second or so, or they'd flicker.
pub type Histogram { room: Side, counts: List<F32> }

pub fn Histogram.new(lab: Lab, room: Side) -> Histogram {
  Histogram { room, counts: count_by_speed(lab, room) }
}

pub fn Histogram.follow(edit self, lab: Lab) {
  for bar, count in count_by_speed(lab, @room) { @counts[bar] = mix(@counts[bar], count, 0.015) }
}

// The last bar also counts all that are faster.
fn count_by_speed(lab: Lab, room: Side) -> List<F32> {
  var counts = List.filled(bar_count, F32(0))
  for id in lab.gas.inside(room) {
    counts[min(speed_of(lab.ledger.molecules[id]) / speeds_per_bar, bar_count - 1)] += 1
  }

  counts
}

pub fn center(room: Side) -> Vec2 { beside(room, 41.5, 36.5) }

// Where a speed is on the chart's axis.
pub fn axis_point(room: Side, speed: Int) -> Vec2 {
  along = saturate(F32(speed) / F32(bar_count * speeds_per_bar))
  center(room) + vec2((along - 0.5) * plot_width, 6.8)
}

pub fn Histogram.draw(self, edit art: Drawing, policy: Policy) {
  face = slab(center(@room), half_size, 1)
  art.metal(slab(face.center, vec2(half_size.x + 3.3, 0.6)), colors.iron)
  art.shadow(face)
  art.paint(face, colors.ink)
  match @room {
    :left => @shade(edit art, policy.fast_above, bar_count * speeds_per_bar, colors.hot)
    :right => @shade(edit art, policy.slow_below, 0, colors.cold)
  }

  for bar, count in @counts {
    speed = bar * speeds_per_bar + speeds_per_bar / 2
    height = min(0.2 + count * 1.25, plot_height)
    column = slab(axis_point(@room, speed) - vec2(0, height / 2), vec2(0.75, height / 2))
    art.paint(column, colors.of_speed(speed) * 0.7)
  }

  art.metal(face.outlined(0.45), colors.brass)
}

fn Histogram.shade(self, edit art: Drawing, threshold: Int, end: Int, tint: shading.Rgb) {
  (from, to) = (axis_point(@room, threshold), axis_point(@room, end) - vec2(0, plot_height))
  art.paint(slab(from.mix(to, 0.5), (to - from).abs() / 2), tint, 0.035)
  art.paint(rod(from, vec2(from.x, to.y), 0.13), tint)
}
