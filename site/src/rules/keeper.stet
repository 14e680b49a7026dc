// The automatic keeper. It measures molecules that come into the passage, and opens the doors for
// those that it remembers admitting.
import ./airlock { Side }
import ./gas { Gas, Molecule, is_speed_for, speed_of }
import ./ledger { Ledger, MoleculeId, molecule_count }
import ./memory { Memory, Reading, Slot, Verdict, capacity }
import ./vessel { Zone, door_x }

const ticks_to_clear_a_slot = 3

// The keeper starts to open a door this many ticks before the molecule would hit it.
const lead_ticks = 3

// What the keeper has been told to do. The speeds are in meters a second.
pub data Policy { slow_below: Int = 380, fast_above: Int = 540, clears_when_full: Bool = true }

// A door that the keeper wants open, and the molecule that it's for.
pub data Call { door: Side, molecule: MoleculeId }

// While the memory is being cleared, `next_clearing` counts the ticks until the next slot's turn.
pub type Keeper { pub readonly memory: Memory, pub readonly next_clearing: Size? = none }
  // A slot's turn comes at least every third tick.
  claim if @next_clearing is some(wait) { wait < 3 }

pub fn Keeper.new() -> Keeper { Keeper { memory: Memory() } }

// ## Measuring

// Measures one molecule that's new to the passage, if there's a slot to write it in.
pub fn Keeper.watch(edit self, gas: Gas, ledger: Ledger, policy: Policy) {
  claim @memory.cleared == old @memory.cleared

  // It measures whenever it can, and the memory gains nothing but that true reading.
  claim if not (old self).is_clearing() and can_measure(old @memory.slots, gas) {
    @memory.slots.last() is some(:reading(new))
      and @memory.slots == old @memory.slots + [:reading(new)]
      and is_newcomer(new.molecule, old @memory.slots, gas)
      and is_true_reading(new, gas, ledger.molecules[new.molecule], policy)
  } else {
    identical(self, old self)
  }

  if not @can_fill_slot() { return }
  id = @newcomer(gas) else return
  molecule = gas.molecules[id]
  speed = speed_of(ledger.molecules[id])
  verdict = judge(molecule.place.zone(), speed, molecule.direction(), policy)
  @memory.record(:reading(Reading { molecule: id, speed, verdict }))
}

// Fills a slot for a door that the student opens, if there's one to fill.
pub fn Keeper.note_opening(edit self) {
  if @can_fill_slot() { @memory.record(:opening) }
}

pub fn Keeper.can_fill_slot(self) -> Bool { not @memory.is_full() and not @is_clearing() }

pub spec fn can_measure(slots: [Slot], gas: Gas) -> Bool {
  slots.size < capacity and any id in 0..molecule_count { is_newcomer(id, slots, gas) }
}

// It's in the passage, and has no current reading.
pub spec fn is_newcomer(id: MoleculeId, slots: [Slot], gas: Gas) -> Bool {
  gas.molecules[id].place.is_in_passage() and every slot in slots {
    if slot is :reading(reading) { reading.molecule != id or not reading.is_current }
  }
}

// `energy` is what the molecule had as it was measured.
pub spec fn is_true_reading(reading: Reading, gas: Gas, energy: Int, policy: Policy) -> Bool {
  reading.is_current
    and is_speed_for(reading.speed, energy)
    and follows_policy(reading, gas.molecules[reading.molecule], policy)
}

// From a porch, only a fast molecule that's going right, or a slow one that's going left, is
// admitted, and only to the other room. From the chamber, every molecule is admitted somewhere.
spec fn follows_policy(reading: Reading, molecule: Molecule, policy: Policy) -> Bool {
  (is_slow, is_fast) = (reading.speed < policy.slow_below, reading.speed > policy.fast_above)
  (zone, is_going_left) = (molecule.place.zone(), molecule.heading.x < 0.0)
  if zone == :chamber {
    belongs_left = not is_fast and (is_slow or is_going_left)
    return reading.verdict == :admit(if belongs_left { :left } else { :right })
  }

  (reading.verdict == :admit(:right)) == (zone == :room(:left) and is_fast and not is_going_left)
    and (reading.verdict == :admit(:left)) == (zone == :room(:right) and is_slow and is_going_left)
}

fn Keeper.newcomer(self, gas: Gas) -> MoleculeId? {
  for id, molecule in gas.molecules {
    if molecule.place.is_in_passage() and not @memory.knows(id) { return id }
  }

  none
}

// Fast molecules belong on the right, and slow ones on the left. One that has slipped into the
// chamber behind another has to be let out somewhere, even if it's neither.
fn judge(zone: Zone, speed: Int, direction: Side, policy: Policy) -> Verdict {
  (is_slow, is_fast) = (speed < policy.slow_below, speed > policy.fast_above)
  match zone {
    :room(:left) if is_fast and direction == :right => :admit(:right)
    :room(:right) if is_slow and direction == :left => :admit(:left)
    :room(_) => :refuse
    :chamber if is_fast => :admit(:right)
    :chamber if is_slow => :admit(:left)
    :chamber => :admit(direction)
  }
}

// A reading expires when its molecule leaves the passage, or gets in after being refused.
pub fn Keeper.expire_readings(edit self, gas: Gas) {
  claim @memory.slots == aged(old @memory.slots, gas)
  claim @memory.measured == old @memory.measured and @memory.cleared == old @memory.cleared

  for position in 0..@memory.slots.size {
    reading = @memory.slots[position].current() else continue
    place = gas.molecules[reading.molecule].place
    has_slipped_in = reading.verdict == :refuse and place.zone() == :chamber
    if has_slipped_in or not place.is_in_passage() { @memory.expire(position) }
  }
}

// The same slots, in which only the readings that still apply are current. None comes back to life.
pub spec fn aged(slots: [Slot], gas: Gas) -> [Slot] {
  slots.map(slot => match slot {
    :reading(reading) if not still_applies(reading, gas) =>
      Slot.reading(Reading { ..reading, is_current: false })
    else => slot
  })
}

pub spec fn still_applies(reading: Reading, gas: Gas) -> Bool {
  place = gas.molecules[reading.molecule].place
  place.is_in_passage() and (reading.verdict is :admit(_) or place.zone() is :room(_))
}

// ## Working the doors

// If several molecules need a door, the one that was measured first is served.
pub fn Keeper.call(self, gas: Gas) -> Call? {
  // The keeper acts only for a molecule that it has measured and admitted, and still remembers.
  claim if result is some(call) { has_admitted(@memory, call.molecule) }
  claim if result is some(call) { is_next_door(call.door, gas.molecules[call.molecule]) }
  claim every door: Side { (result?.door == door) == is_due(door, @memory, gas) }

  call_for(try @memory.slots.first_where(slot => call_for(slot, gas) is not none), gas)
}

pub spec fn has_admitted(memory: Memory, molecule: MoleculeId) -> Bool {
  any slot in memory.slots {
    slot is :reading(reading)
      and reading.molecule == molecule
      and reading.is_current
      and reading.verdict != :refuse
  }
}

// The oldest reading that needs a door needs this one.
pub spec fn is_due(door: Side, memory: Memory, gas: Gas) -> Bool {
  any position, slot in memory.slots {
    needs(door, slot, gas) and every earlier in memory.slots[..position] {
      not needs(:left, earlier, gas) and not needs(:right, earlier, gas)
    }
  }
}

// The slot has a current reading, whose molecule is heading for the room that it was admitted to.
// At the speed that was measured, it will soon hit this door.
spec fn needs(door: Side, slot: Slot, gas: Gas) -> Bool {
  :reading(reading) = slot else return false
  molecule = gas.molecules[reading.molecule]
  reading.is_current
    and reading.verdict == :admit(if molecule.heading.x < 0.0 { :left } else { :right })
    and is_next_door(door, molecule)
    and molecule.place.distance_to(door) < vessel.door_reach + lead_ticks * (reading.speed + 1)
}

// The door is ahead of the molecule, and the other one isn't between them.
pub spec fn is_next_door(door: Side, molecule: Molecule) -> Bool {
  (x, is_going_left) = (molecule.place.x, molecule.heading.x < 0.0)
  is_between_doors = -door_x <= x < door_x
  match door {
    :left => if is_going_left { is_between_doors } else { x < -door_x }
    :right => if is_going_left { x >= door_x } else { is_between_doors }
  }
}

// Only a molecule with a current reading that admits it makes any difference to the doors. The rest
// may be doing anything, whether they're unmeasured, refused, or were measured on an earlier visit.
pub proof fn ignores_the_unadmitted(keeper: Keeper, one: Gas, other: Gas) {
  require every id in 0..molecule_count {
    if has_admitted(keeper.memory, id) { identical(one.molecules[id], other.molecules[id]) }
  }

  claim keeper.call(one) == keeper.call(other)
}

// The door that an admitted molecule is about to reach, on its way to its new room.
fn call_for(slot: Slot, gas: Gas) -> Call? {
  reading = try slot.current()
  :admit(destination) = reading.verdict else return none
  molecule = gas.molecules[reading.molecule]
  if molecule.direction() != destination { return none }

  door = match molecule.place.zone() {
    :chamber => destination
    :room(side) if side != destination => side
    :room(_) => return none
  }

  gap = molecule.place.distance_to(door) - vessel.door_reach
  if gap / lead_ticks <= reading.speed { Call { door, molecule: reading.molecule } } else { none }
}

// ## Forgetting

pub fn Keeper.is_clearing(self) -> Bool { @next_clearing is not none }

pub fn Keeper.start_clearing(edit self) { @next_clearing = @next_clearing else 0 }

// Goes on clearing the memory a slot at a time, until it's empty or the weight can't pay.
pub fn Keeper.go_on_clearing(edit self, edit ledger: Ledger) {
  claim @memory.measured == old @memory.measured

  // Each slot that's cleared is paid for, and nothing else is.
  spec price = old ledger.clearing_price()
  claim ledger.weight == old ledger.weight - (@memory.cleared - old @memory.cleared) * price
  claim ledger.weight + ledger.waste == old ledger.weight + old ledger.waste

  // It counts down to a slot's turn, and then clears that slot if it can.
  spec can_clear = not old @memory.slots.is_empty() and old ledger.weight >= price
  claim (@memory.cleared > old @memory.cleared) == (old @next_clearing == 0 and can_clear)
  claim if (old @next_clearing) is some(ticks) and ticks > 0 { @next_clearing == ticks - 1 }

  wait = @next_clearing else return
  if wait > 0 {
    @next_clearing = wait - 1
  } else if @memory.clear_oldest(edit ledger) {
    @next_clearing = ticks_to_clear_a_slot - 1
  } else {
    @next_clearing = none
  }
}
