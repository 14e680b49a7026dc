// The glass that holds the gas: two rooms, and a passage that the doors divide in three.
//
//     +---------+                       +---------+
//     |  left   +-------|-------|-------+  right  |
//     |  room     porch |chamber| porch    room   |
//     |         +-------|-------|-------+         |
//     +---------+                       +---------+
//
// Lengths are whole numbers of grains, from the middle of the chamber, with y running down.
import ./airlock { Airlock, Side, wide_open }

pub const molecule_radius = 900
pub const door_half_width = 400
pub const door_x = 6_500
pub const near_wall_x = 12_000
pub const far_wall_x = 68_000
pub const passage_half_height = 4_000
pub const room_half_height = 21_000

// A molecule touches a shut door when its center is this near to the door's.
pub const door_reach = molecule_radius + door_half_width

// Where a molecule's center is. The type keeps every molecule inside the glass.
pub data Place { x: Int, y: Int } where fits(x, y)

// A porch counts as part of its room.
pub type Zone = room(Side) | chamber

fn fits(x: Int, y: Int) -> Bool {
  is_in_passage = is_within(x, near_wall_x + molecule_radius)
  half_height = if is_in_passage { passage_half_height } else { room_half_height }
  is_within(x, far_wall_x - molecule_radius) and is_within(y, half_height - molecule_radius)
}

fn is_within(offset: Int, limit: Size) -> Bool { -limit <= offset <= limit }

pub fn Place.zone(self) -> Zone {
  if @x < -door_x { return :room(:left) }
  if @x < door_x { :chamber } else { :room(:right) }
}

pub fn Place.is_in_passage(self) -> Bool { is_within(@x, near_wall_x) }

pub fn Place.distance_to(self, door: Side) -> Int { (@x - door.sign * door_x).abs() }

// Moves to the right by `step`, or returns false if the glass or a door is in the way.
pub fn Place.move_across(edit self, step: Int, airlock: Airlock) -> Bool {
  claim @x == old @x + (if result { step } else { 0 }) and @y == old @y

  // However fast it goes, nothing enters or leaves a room whose door is shut.
  claim every side: Side {
    if airlock.opening(side) == 0 { (@zone() == :room(side)) == (old @zone() == :room(side)) }
  }

  // Nothing else is in the way: a move succeeds if it fits, and each door is wide open or not near.
  claim if fits_after(old self, step, 0) and every door: Side {
    airlock.opening(door) == wide_open or stays_clear(door, old @x, old @x + step)
  } {
    result
  }

  x = @x + step
  if not fits(x, @y) { return false }
  if not airlock.is_passable(:left) and runs_into(-door_x, @x, x) { return false }
  if not airlock.is_passable(:right) and runs_into(door_x, @x, x) { return false }
  @x = x
  true
}

// Moves down by `step`, or returns false if the glass is in the way.
pub fn Place.move_down(edit self, step: Int) -> Bool {
  claim @y == old @y + (if result { step } else { 0 }) and @x == old @x
  claim result == fits_after(old self, 0, step)

  if not fits(@x, @y + step) { return false }
  @y += step
  true
}

// The molecule would be wholly inside the passage, or inside a room.
spec fn fits_after(place: Place, across: Int, down: Int) -> Bool {
  (x, y) = ((place.x + across).abs(), (place.y + down).abs())
  is_in_room = x - molecule_radius > near_wall_x and y + molecule_radius <= room_half_height
  x + molecule_radius <= far_wall_x and (is_in_room or y + molecule_radius <= passage_half_height)
}

spec fn stays_clear(door: Side, from: Int, to: Int) -> Bool {
  center = door.sign * door_x
  max(from, to) <= center - door_reach or min(from, to) >= center + door_reach
}

// Only a move toward a door is stopped, so a molecule that it shuts on can still get clear.
fn runs_into(door_at: Int, from: Int, to: Int) -> Bool {
  if from < door_at {
    to > max(from, door_at - door_reach)
  } else {
    to < min(from, door_at + door_reach)
  }
}
