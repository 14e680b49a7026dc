// Helpers that set up rooms which a run would take a long time to reach.
import ./gas { Gas }
import ./ledger { Ledger }
import ./vessel { Place }

// Each room has ten molecules, all at that temperature. The rest are shut in the chamber, with all
// the energy that's left over.
pub fn rooms_at(left: Size, right: Size) -> (Gas, Ledger) {
  var molecules = copy Gas(1).molecules, ledger = Ledger()
  for id in 0..139 { ledger.transfer(id, 139, 298) }
  for id in 0..20 {
    ledger.transfer(139, id, if id % 2 == 0 { left } else { right })
  }

  for id in 20..140 { molecules[id].place = Place { x: 0, y: 0 } }
  (Gas.of(molecules), ledger)
}
