// The longer of the claims on `Lab.tick`. Each compares the lab before a tick with the lab after
// it, and none is ever run.
import ./airlock { Side }
import ./engine { energy_before, heat_before, has_turned, is_wide_gap }
import ./heat { count_in, heat_in }
import ./keeper { can_measure, is_newcomer, is_true_reading }
import ./lab { Controls, Lab }
import ./memory { Slot, capacity }

// While a room's door is shut, only the engine's stroke changes the heat in it.
pub spec fn keeps_heat_behind_shut_doors(before: Lab, after: Lab) -> Bool {
  every side: Side {
    if before.airlock.opening(side) == 0 {
      heat_before(after.stroke, :room(side), after.gas.zones(), after.ledger)
        == heat_in(:room(side), before.gas.zones(), before.ledger)
    }
  }
}

// By hand, a tick has one measurement if a shut door starts to open during a run, and otherwise
// none.
pub spec fn measures_each_opening_by_hand(before: Lab, after: Lab, controls: Controls) -> Bool {
  if controls.operator == :keeper { return true }

  has_opened = any door: Side {
    before.airlock.opening(door) == 0 and after.airlock.opening(door) > 0
  }

  due = if has_opened and before.outcome() is none { 1 } else { 0 }
  after.keeper.memory.measured == before.keeper.memory.measured + due
}

// During a run, a shut door won't open by hand while the memory is full or being cleared.
pub spec fn is_locked(door: Side, lab: Lab) -> Bool {
  has_no_slot = lab.keeper.memory.slots.size == capacity or lab.keeper.is_clearing()
  has_no_slot and lab.airlock.opening(door) == 0 and lab.outcome() is none
}

// On duty, the keeper takes one true reading whenever it can. A door that's about to open by hand
// fills a slot that has no reading, and nothing else is measured. Each of the `earlier` slots
// stays, unless it's the oldest and has been cleared.
pub spec fn remembers_truly(before: Lab, after: Lab, controls: Controls, earlier: [Slot]) -> Bool {
  cleared = slots_cleared(before, after)
  if not (0 <= cleared <= min(earlier.size, 1)) { return false }

  (slots, kept) = (after.keeper.memory.slots, earlier[cleared..])
  if before.outcome() is not none or before.keeper.is_clearing() { return slots == kept }
  if controls.operator is :student(holding) {
    are_shut = every door: Side { before.airlock.opening(door) == 0 }
    opens = holding is not none and are_shut and earlier.size < capacity
    return if opens { slots == kept + [:opening] } else { slots == kept }
  }

  if not can_measure(earlier, after.gas) { return slots == kept }

  some(:reading(new)) = slots.last() else return false
  energy = energy_before(after.stroke, new.molecule, after.ledger)
  slots == kept + [:reading(new)]
    and is_newcomer(new.molecule, earlier, after.gas)
    and is_true_reading(new, after.gas, energy, controls.policy)
}

// Clearing only starts by itself if there are orders to clear a full memory. During a run,
// it counts down to each slot's turn, and then clears that slot. It stops there just if the memory
// is empty or the weight can't pay.
pub spec fn clears_when_told(before: Lab, after: Lab, controls: Controls) -> Bool {
  (slots, cleared) = (after.keeper.memory.slots, slots_cleared(before, after))
  can_pay = before.ledger.weight >= before.ledger.clearing_price()
  if before.keeper.next_clearing is some(wait) {
    if before.outcome() is not none { return cleared == 0 and after.keeper.is_clearing() }
    if wait > 0 {
      return cleared == 0 and after.keeper.next_clearing == wait - 1
    }

    goes_on = can_pay and not before.keeper.memory.slots.is_empty()
    return after.keeper.is_clearing() == goes_on and (cleared == 1) == goes_on
  }

  has_orders = before.outcome() is none and controls.policy.clears_when_full
  starts = has_orders and slots.size + cleared == capacity and can_pay
  after.keeper.is_clearing() == starts and (cleared == 1) == starts
}

// The weight pays the flask just the price of each slot that's cleared, and only a stroke lifts it.
pub spec fn pays_its_way(before: Lab, after: Lab) -> Bool {
  bill = slots_cleared(before, after) * before.ledger.clearing_price()
  after.ledger.waste == before.ledger.waste + bill
    and after.ledger.weight == before.ledger.weight - bill + (after.stroke?.work else 0)
}

// The engine follows the throttle for as long as the run lasts, whoever is working the doors.
pub spec fn runs_the_engine(before: Lab, after: Lab, controls: Controls) -> Bool {
  if before.outcome() is not none { return after.stroke is none }
  if after.ledger.waste >= 3_000 { return after.stroke is none }

  (left, right) = (kelvin_found(after, :left), kelvin_found(after, :right))
  has_turned(before.engine, after.engine, after.stroke, controls.throttle, left, right)
}

// The weight never rises on a difference of less than 15%.
pub spec fn lifts_only_across_a_wide_gap(before: Lab, after: Lab) -> Bool {
  if after.ledger.weight > before.ledger.weight {
    is_wide_gap(kelvin_found(after, :left), kelvin_found(after, :right))
  }
}

// A room's temperature as the engine found it in the latest tick, before any stroke.
spec fn kelvin_found(lab: Lab, room: Side) -> Int? {
  zones = lab.gas.zones()
  count = count_in(:room(room), zones)
  if count == 0 { return none }
  heat_before(lab.stroke, :room(room), zones, lab.ledger) / count
}

// A jam's clock keeps the run's time, and any break puts it back to 0.
pub spec fn times_the_jam(before: Lab, after: Lab) -> Bool {
  if before.outcome() is not none {
    return after.ticks == before.ticks and after.jammed_ticks == before.jammed_ticks
  }

  is_unbroken = before.keeper.memory.is_jammed(before.ledger)
    and after.keeper.memory.is_jammed(after.ledger)
    and slots_cleared(before, after) == 0
  after.ticks == before.ticks + 1
    and after.jammed_ticks == (if is_unbroken { before.jammed_ticks + 1 } else { 0 })
}

spec fn slots_cleared(before: Lab, after: Lab) -> Int {
  after.keeper.memory.cleared - before.keeper.memory.cleared
}
