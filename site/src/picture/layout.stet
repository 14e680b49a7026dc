// The stage that the picture is set on. Its unit is 1,000 of the vessel's grains, and its origin is
// the middle of the airlock.
import shading { Camera2d, Vec2, vec2 }
import ../rules/airlock { Side }
import ../rules/gas { Vector }
import ../rules/vessel { Place }

const grains_per_unit = 1000

// This much is always in view. style.css gives .labels the same proportions.
pub const stage = Camera2d { top_left: vec2(-76, -60), size: vec2(180, 120) }
pub const bench_y: F32 = 54

pub const molecule_radius = units(vessel.molecule_radius)
pub const door_x = units(vessel.door_x)
pub const near_wall_x = units(vessel.near_wall_x)
pub const far_wall_x = units(vessel.far_wall_x)
pub const passage_half_height = units(vessel.passage_half_height)
pub const room_half_size = vec2((far_wall_x - near_wall_x) / 2, units(vessel.room_half_height))

pub fn units(grains: Int) -> F32 { F32(grains) / F32(grains_per_unit) }

pub fn point_of(place: Place) -> Vec2 { vec2(units(place.x), units(place.y)) }

pub fn in_grains(point: Vec2) -> Vector { point.to_f64() * F64(grains_per_unit) }

pub fn from_grains(point: Vector) -> Vec2 { point.to_f32() / F32(grains_per_unit) }

// A point that's `x` out from the center line, on one side of it.
pub fn beside(side: Side, x: F32, y: F32) -> Vec2 { vec2(F32(side.sign) * x, y) }

pub fn room_center(side: Side) -> Vec2 { beside(side, near_wall_x + room_half_size.x, 0) }

// The door that a touch here would work. Each has half of the airlock, up to as high as its handle
// goes.
pub fn door_at(point: Vec2) -> Side? {
  if point.x.abs() > near_wall_x or not (-19 < point.y < 7) { return none }
  if point.x < 0 { Side.left } else { Side.right }
}

// Shows the whole stage, in the middle of a canvas whose width over its height is `aspect`.
pub fn camera(aspect: F32) -> Camera2d {
  size = stage.size.max(vec2(stage.size.y * aspect, stage.size.x / aspect))
  Camera2d { top_left: stage.top_left - (size - stage.size) / 2, size }
}

expect camera(1.5) == stage
expect camera(1) == Camera2d { top_left: vec2(-76, -90), size: vec2(180, 180) }
expect camera(2) == Camera2d { top_left: vec2(-106, -60), size: vec2(240, 120) }
