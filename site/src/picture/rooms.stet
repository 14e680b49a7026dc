// The brass frames of the two rooms, the passage between them, and its doors.
import shading { Vec2, vec2 }
import ../rules/airlock { Side }
import ../rules/vessel
import ./colors { brass, iron, steel }
import ./drawing { Drawing }
import ./forms { disc, rod, slab }
import ./layout { bench_y, beside, door_x, passage_half_height, room_half_size }

const wall_radius: F32 = 0.8

// These are the center lines of the walls, which stand just outside the space that the gas fills.
const inner_x = layout.near_wall_x - wall_radius
const outer_x = layout.far_wall_x + wall_radius
const floor_y = room_half_size.y + wall_radius
const passage_y = passage_half_height + wall_radius

pub fn draw_legs(edit art: Drawing) {
  for side in Side.all {
    for x in [inner_x + 6, outer_x - 3] {
      leg = rod(beside(side, x, floor_y + 1), beside(side, x, bench_y - 1), 0.9)
      art.metal(leg, iron)
      art.metal(slab(beside(side, x, floor_y + 1.5), vec2(1.8, 0.9)), brass)
      art.metal(slab(beside(side, x, bench_y - 0.8), vec2(2.6, 0.8)), brass)
    }
  }
}

pub fn draw_walls(edit art: Drawing) {
  for y in [-passage_y, passage_y] {
    art.metal(rod(vec2(-inner_x, y), vec2(inner_x, y), wall_radius), brass)
  }

  for side in Side.all {
    far_wall = rod(beside(side, outer_x, -floor_y), beside(side, outer_x, floor_y), wall_radius)
    art.metal(far_wall, brass)
    draw_half_frame(edit art, beside(side, 1, -1))
    draw_half_frame(edit art, beside(side, 1, 1))
  }
}

// `mirror` picks the room, and its upper or lower half.
fn draw_half_frame(edit art: Drawing, mirror: Vec2) {
  (near_corner, far_corner) = (vec2(inner_x, floor_y) * mirror, vec2(outer_x, floor_y) * mirror)
  art.metal(rod(vec2(inner_x, passage_y) * mirror, near_corner, wall_radius), brass)
  art.metal(rod(near_corner, far_corner, wall_radius), brass)
  for corner in [near_corner, far_corner] {
    art.metal(slab(corner, vec2(1.4, 1.4), 0.5), brass)
    art.metal(disc(corner, 0.55), steel)
  }
}

// The knob that a door is lifted by. `opening` runs from 0 to 1.
pub fn handle(side: Side, opening: F32) -> Vec2 {
  beside(side, door_x, -passage_half_height * (2.1 + 2 * opening))
}

pub fn draw_door(edit art: Drawing, side: Side, opening: F32) {
  center = beside(side, door_x, -2 * passage_half_height * opening)
  blade = slab(center, vec2(layout.units(vessel.door_half_width) + 0.15, passage_half_height))
  art.metal(rod(center, handle(side, opening), 0.25), steel)
  art.metal(blade, steel * 2.4)
  art.metal(disc(handle(side, opening), 0.9), brass)
  for y in [-passage_y, passage_y] {
    art.metal(slab(beside(side, door_x, y * 1.04), vec2(1.5, 1)), colors.copper)
  }
}

test "however far a door has slid, a touch anywhere from its handle to its foot works it" {
  (side, opening) = (each(Side.all), F32(each(0..=4)) / 4)
  top = handle(side, opening) - vec2(0, 0.9)
  foot = beside(side, door_x, passage_half_height * (1 - 2 * opening))
  for step in 0..=20 { expect layout.door_at(top.mix(foot, F32(step) / 20)) == side }
}
