// The two sliding doors between the rooms.

// `sign` is the direction from the airlock to that side's room.
pub table Side | sign: Int {
  left         | -1
  right        | 1
}

pub fn Side.opposite(self) -> Side {
  if self == :left { :right } else { :left }
}

// A door takes this many ticks to slide all the way.
pub const wide_open = 4

// A molecule fits under a door that's this far open.
const passable = 3

// How far a door has slid. At 0 it's shut.
pub type Opening = Int where 0 <= it <= wide_open

pub type Airlock { left: Opening = 0, right: Opening = 0 }
  // The doors are never open together, even by a crack.
  claim @left == 0 or @right == 0

pub fn Airlock.new() -> Airlock { Airlock {} }

pub fn Airlock.opening(self, door: Side) -> Opening {
  match door {
    :left => @left
    :right => @right
  }
}

pub fn Airlock.is_shut(self) -> Bool { @left == 0 and @right == 0 }

pub fn Airlock.is_passable(self, door: Side) -> Bool { @opening(door) >= passable }

// Slides a door by one tick. The wanted one waits until the other has shut.
pub fn Airlock.slide_toward(edit self, wanted: Side?) {
  // A door that isn't wanted closes.
  claim every door: Side {
    if wanted != door { @opening(door) == max((old self).opening(door) - 1, 0) }
  }

  // The wanted door opens as soon as it may.
  claim if wanted == Side.left and old @right == 0 { @left == min(old @left + 1, wide_open) }
  claim if wanted == Side.right and old @left == 0 { @right == min(old @right + 1, wide_open) }

  if @left > 0 and wanted != Side.left {
    @left -= 1
  } else if @right > 0 and wanted != Side.right {
    @right -= 1
  } else if wanted == Side.left {
    @left = min(@left + 1, wide_open)
  } else if wanted == Side.right {
    @right = min(@right + 1, wide_open)
  }
}

// A door that isn't wanted has closed a notch. One that is has opened a notch, if the other was
// shut.
pub spec fn has_slid(door: Side, before: Airlock, after: Airlock, is_wanted: Bool) -> Bool {
  may_open = is_wanted and before.opening(door.opposite()) == 0
  opening = before.opening(door)
  after.opening(door) == (if may_open { min(opening + 1, wide_open) } else { max(opening - 1, 0) })
}

expect Side.all.map(side => side.opposite()) == [Side.right, Side.left]

test "the second door waits for the first to shut" {
  var airlock = Airlock(), seen = List<(Int, Int)>()
  for _ in 0..9 { airlock.slide_toward(:left) }
  for _ in 0..6 {
    airlock.slide_toward(:right)
    seen.push((airlock.opening(:left), airlock.opening(:right)))
  }

  expect seen == [(3, 0), (2, 0), (1, 0), (0, 0), (0, 1), (0, 2)]
}
