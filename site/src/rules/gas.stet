// Where the molecules are and which way they're going. How fast they go comes from the ledger, so
// no rounding here can make or lose any energy.
import math { tau }
import random
import vectors { vec2 }
import ./airlock { Airlock, Side }
import ./heat { count_in, heat_follows_pair, heat_in }
import ./ledger { Ledger, MoleculeId, molecule_count }
import ./vessel { Place, Zone }

const diameter = 2 * vessel.molecule_radius

// How far the lure reaches, in grains, and how sharply it turns a molecule in each tick.
pub const lure_reach = 15_000
const lure_pull = 0.09

pub type Vector = vectors.Vec2<F64>

// `heading` has a length of 1.
pub data Molecule { place: Place, heading: Vector }

// `left_to_right` orders the molecules by x, so that each is only compared with its neighbors.
pub type Gas { pub readonly molecules: List<Molecule>, left_to_right: List<MoleculeId> }
  where molecules.size == molecule_count

// Half of the molecules start in each room.
pub fn Gas.new(seed: Int) -> Gas {
  var rng = random.new(seed)
  molecules = List.filled_by(molecule_count, id => {
    scattered(if id % 2 == 0 { Side.left } else { Side.right }, edit rng)
  })

  Gas.of(molecules)
}

pub fn Gas.of(take molecules: List<Molecule>) -> Gas {
  require molecules.size == molecule_count

  Gas { molecules, left_to_right: List.filled_by(molecule_count, id => MoleculeId(id)) }
}

fn scattered(room: Side, edit rng: random.Rng) -> Molecule {
  x = room.sign * rng.between(vessel.near_wall_x + diameter, vessel.far_wall_x - diameter)
  y = rng.between(diameter - vessel.room_half_height, vessel.room_half_height - diameter)
  angle = rng.float() * tau
  Molecule { place: Place { x, y }, heading: vec2(angle.cos(), angle.sin()) }
}

// The speed of a nitrogen molecule that has this much energy, in meters a second. In the vessel, it
// goes that many grains in a tick.
pub fn speed_of(energy: Size) -> Size {
  claim is_speed_for(result, energy)

  (594 * energy).isqrt()
}

pub spec fn is_speed_for(speed: Size, energy: Int) -> Bool {
  speed * speed <= 594 * energy < (speed + 1) * (speed + 1)
}

pub fn Molecule.direction(self) -> Side {
  if @heading.x < 0.0 { :left } else { :right }
}

// ## Moving

pub fn Gas.drift(edit self, ledger: Ledger, airlock: Airlock) {
  claim respects_doors(old self, self, airlock)

  for id, energy in ledger.molecules { @molecules[id].drift(speed_of(energy), airlock) }
}

// No molecule has entered or left a room whose door is shut.
pub spec fn respects_doors(before: Gas, after: Gas, airlock: Airlock) -> Bool {
  every side: Side {
    every id in 0..molecule_count {
      was_inside = before.molecules[id].place.zone() == :room(side)
      is_inside = after.molecules[id].place.zone() == :room(side)
      airlock.opening(side) > 0 or is_inside == was_inside
    }
  }
}

spec fn is_unmoved(before: Gas, after: Gas) -> Bool {
  every id in 0..molecule_count { after.molecules[id].place == before.molecules[id].place }
}

fn Molecule.drift(edit self, speed: Int, airlock: Airlock) {
  step = @heading * F64(speed)
  if not @place.move_across(nearest_whole(step.x), airlock) { @heading.x = -@heading.x }
  if not @place.move_down(nearest_whole(step.y)) { @heading.y = -@heading.y }
}

// Bends the paths of the molecules near a point toward it, as a magnet might. That does no work on
// them, and since slow ones turn more tightly, it's mostly those that are caught.
pub fn Gas.lure(edit self, point: Vector) {
  claim is_unmoved(old self, self)

  for edit molecule in @molecules {
    toward = point - vec2(F64(molecule.place.x), F64(molecule.place.y))
    if toward.length() < F64(lure_reach) {
      molecule.turn_to(molecule.heading + toward.normalize_or_zero() * lure_pull)
    }
  }
}

// Bounces each pair of molecules that has met.
pub fn Gas.collide(edit self, edit ledger: Ledger) {
  claim ledger.weight == old ledger.weight and ledger.waste == old ledger.waste
  claim is_unmoved(old self, self)

  // No collision passes heat through a doorway.
  spec zones = (old self).zones()
  claim @zones() == zones
  claim every zone: Zone {
    heat_in(zone, zones, ledger) == heat_in(zone, zones, old ledger)
  }

  for (first, second) in @touching_pairs() {
    spec before = ledger
    @bounce(first, second, edit ledger)
    prove every zone: Zone { heat_in(zone, zones, ledger) == heat_in(zone, zones, before) } by {
      heat_follows_pair(zone, zones, before, ledger, first, second)
    }
  }
}

// Molecules in different zones never touch, so no heat leaks through a door.
fn Gas.touching_pairs(edit self) -> List<(MoleculeId, MoleculeId)> {
  claim every pair in result {
    @molecules[pair.0].place.zone() == @molecules[pair.1].place.zone()
  }

  @left_to_right.sort_by(id => @molecules[id].place.x)

  var pairs = List<(MoleculeId, MoleculeId)>()
  for rank, first in @left_to_right {
    here = @molecules[first].place
    for second in @left_to_right[rank + 1..] {
      there = @molecules[second].place
      if there.x - here.x >= diameter { break }
      is_touching = offset(here, there).length_squared() < F64(diameter * diameter)
      if is_touching and here.zone() == there.zone() { pairs.push((first, second)) }
    }
  }

  pairs
}

// Two equal balls swap the parts of their velocities that lie along the line between them.
fn Gas.bounce(edit self, first: MoleculeId, second: MoleculeId, edit ledger: Ledger) {
  line = offset(@molecules[first].place, @molecules[second].place).normalize_or_zero()
  (first_velocity, second_velocity) = (@velocity(first, ledger), @velocity(second, ledger))
  (first_part, second_part) = (first_velocity.dot(line), second_velocity.dot(line))
  if first_part <= second_part { return }

  kick = line * (first_part - second_part)
  @molecules[first].turn_to(first_velocity - kick)
  @molecules[second].turn_to(second_velocity + kick)

  passed_on = nearest_whole(first_part * first_part - second_part * second_part)
  if passed_on >= 0 {
    ledger.transfer(first, second, passed_on)
  } else {
    ledger.transfer(second, first, -passed_on)
  }
}

// In these units, a velocity's square is the molecule's energy.
fn Gas.velocity(self, id: MoleculeId, ledger: Ledger) -> Vector {
  @molecules[id].heading * F64(ledger.molecules[id]).sqrt()
}

fn Molecule.turn_to(edit self, direction: Vector) { @heading = direction.normalize() else @heading }

fn offset(from: Place, to: Place) -> Vector { vec2(F64(to.x - from.x), F64(to.y - from.y)) }

fn nearest_whole(number: F64) -> Int { number.round().to_int_clamped() }

// ## Counting

// The zone that each molecule is in.
pub spec fn Gas.zones(self) -> [Zone] {
  claim result.size == molecule_count

  @molecules.map(molecule => molecule.place.zone())
}

// The molecules that are in a room.
pub fn Gas.inside(self, room: Side) -> List<MoleculeId> {
  claim every id in result { @zones()[id] == :room(room) }
  claim result.size == count_in(:room(room), @zones())

  var found = List<MoleculeId>()
  for id, molecule in @molecules {
    if molecule.place.zone() == :room(room) { found.push(id) }
  }

  found
}

// How many molecules a room has, and how much energy they have between them.
pub data Census { count: Size, energy: Size }

pub fn Gas.census(self, room: Side, ledger: Ledger) -> Census {
  spec zones = @zones()
  claim result.count == count_in(:room(room), zones)
  claim result.energy == heat_in(:room(room), zones, ledger)

  var count = 0, energy = 0
  for id, molecule in @molecules {
    if molecule.place.zone() != :room(room) { continue }
    count += 1
    energy += ledger.molecules[id]
  }

  Census { count, energy }
}

// A room's temperature is the mean energy of its molecules, rounded down. An empty room has none.
pub fn Gas.kelvin(self, room: Side, ledger: Ledger) -> Size? {
  spec count = count_in(:room(room), @zones())
  claim (result is none) == (count == 0)
  claim if result is some(kelvin) { kelvin == heat_in(:room(room), @zones(), ledger) / count }

  census = @census(room, ledger)
  if census.count == 0 { none } else { census.energy / census.count }
}
