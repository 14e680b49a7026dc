// Helpers that set up rooms which a run would take a long time to reach.
import ./gas { Gas }
import ./lab { Lab }
import ./ledger { Ledger }
import ./vessel { Place }

// A room has ten molecules, all at its temperature, or is empty if it has none. The rest are shut
// in the chamber, with all the energy that's left over.
pub fn rooms_at(left: Size?, right: Size?) -> (Gas, Ledger) {
  var molecules = copy Gas(1).molecules, ledger = Ledger()
  for id in 0..139 { ledger.transfer(id, 139, 298) }
  for id in 0..140 {
    match if id % 2 == 0 { left } else { right } {
      some(kelvin) if id < 20 => ledger.transfer(139, id, kelvin)
      else => molecules[id].place = Place { x: 0, y: 0 }
    }
  }

  (Gas.of(molecules), ledger)
}

// A lab that's ready to run, with rooms as `rooms_at` makes them.
pub fn lab_with_rooms(left: Size?, right: Size?) -> Lab {
  (gas, ledger) = rooms_at(left, right)
  Lab.of(gas, ledger)
}
