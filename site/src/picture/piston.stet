// The engine: a glass cylinder between the rooms, its piston, and the flywheel that it turns.
import math { pi }
import shading { direction, sqrt, srgb, vec2 }
import ../rules/airlock { Side }
import ../rules/engine
import ./colors { brass, copper, iron, steel }
import ./drawing { Drawing }
import ./forms { disc, rod, slab }
import ./layout { bench_y, beside, near_wall_x }
import ./pose { Pose }
import ./wheels { draw_wheel }

pub const axle = vec2(0, 41)
pub const cylinder_head = vec2(0, 10.5)

const plate_y = layout.units(engine.plate_y)
const crank_length: F32 = 4
const link_length: F32 = 23.5
const flame = srgb(0xffa53a)
const enamel = srgb(0x9c3a30)

pub fn draw(edit art: Drawing, pose: Pose) {
  // Each stroke is half a turn, and ends with the piston at one end of its travel.
  angle = (pose.strokes + 0.5) * pi
  pin = axle + direction(angle) * crank_length
  piston_y = pin.y - sqrt(link_length * link_length - pin.x * pin.x)

  for side in Side.all {
    draw_conductor(edit art, side, pose.kelvin(side))
    art.metal(rod(axle, beside(side, 7, bench_y - 1), 0.9), iron)
  }

  art.metal(slab(vec2(0, bench_y - 0.7), vec2(10, 0.7)), iron)
  draw_wheel(edit art, axle, 10, angle, enamel)
  draw_cylinder(edit art, piston_y, pose)
  art.metal(rod(axle, pin, 1.2), brass)
  art.metal(rod(vec2(0, piston_y), pin, 0.55), steel)
  art.metal(disc(pin, 0.95), steel)
}

// A copper bar carries heat between the cylinder and a plate in the room's wall.
fn draw_conductor(edit art: Drawing, side: Side, kelvin: F32) {
  bar = rod(beside(side, 4.5, plate_y), beside(side, near_wall_x - 1.5, plate_y), 1.1)
  art.metal(bar, copper)
  for fin in 0..3 {
    art.metal(slab(beside(side, 5.9 + F32(fin) * 1.4, plate_y), vec2(0.35, 2.3)), copper)
  }

  art.metal(slab(beside(side, near_wall_x - 1, plate_y), vec2(1.05, 4.5)), copper)
  art.glow(bar, colors.of_room(kelvin) * 0.2, 4)
}

// The gas above the piston grows brighter as it's squeezed.
fn draw_cylinder(edit art: Drawing, piston_y: F32, pose: Pose) {
  cylinder = slab(vec2(0, 16.5), vec2(3.6, 8), 0.8)
  squeezed = rod(cylinder_head, vec2(0, piston_y - 2.5), 0.4)
  difference = min((pose.left_kelvin - pose.right_kelvin).abs(), 200)
  art.shadow(cylinder)
  art.paint(cylinder, colors.ink)
  art.glow(squeezed, flame * (difference * 0.02 / squeezed.half_size.x), 5.5)
  art.metal(slab(vec2(0, piston_y), vec2(3.3, 1.4)), steel)
  art.glass(cylinder)
  art.metal(cylinder.outlined(0.4), brass)
  art.metal(slab(vec2(0, 8.4), vec2(4.6, 0.9)), brass)
}
