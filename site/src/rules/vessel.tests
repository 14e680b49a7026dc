fn with_open(door: Side) -> Airlock {
  var airlock = Airlock()
  while not airlock.is_passable(door) { airlock.slide_toward(door) }
  airlock
}

test "a molecule enters the chamber only by an open door" {
  side = each(Side.left, Side.right)
  var place = Place { x: side.sign * 8_000, y: 0 }
  expect not place.move_across(-side.sign * 300, Airlock())
  expect place.zone() == :room(side)

  expect place.move_across(-side.sign * 3_000, with_open(side))
  expect place.zone() == :chamber
}

test "a very fast molecule can't jump the far door" {
  var place = Place { x: -20_000, y: 0 }
  expect not place.move_across(40_000, with_open(:left))
}

test "a molecule that a door shuts on can back away, but not go on" {
  var place = Place { x: -6_700, y: 0 }
  expect not place.move_across(100, Airlock())
  expect place.move_across(-100, Airlock())
}

test "the wall beside the passage is solid, and so is the passage's roof" {
  var beside = Place { x: -13_000, y: 10_000 }, inside = Place { x: 0, y: -3_000 }
  expect not beside.move_across(300, with_open(:left))
  expect not inside.move_down(-300)
  expect inside.move_down(300)
}

// The claims all speak of zones, of the passage and of distances, and take these on trust.
test "the zones change at the doors' centers, and the passage ends at the rooms' walls" {
  zones = [-6_501, -6_500, 6_499, 6_500].map(x => Place { x, y: 0 }.zone())
  expect zones == [:room(:left), :chamber, :chamber, :room(:right)]

  passage = [-12_001, -12_000, 12_000, 12_001].map(x => Place { x, y: 0 }.is_in_passage())
  expect passage == [false, true, true, false]

  expect Side.all.map(door => Place { x: -2_000, y: 500 }.distance_to(door)) == [4_500, 8_500]
}
