// The ledger as the student reads it, with the molecules' energy added up by where they are.
import ./heat { heat_in, heat_of_first }
import ./lab { Lab }
import ./ledger { total_energy }

pub type Accounts {
  pub readonly left_room: Int,
  pub readonly chamber: Int,
  pub readonly right_room: Int,
  pub readonly weight: Int,
  pub readonly waste: Int,
}
  claim @left_room + @chamber + @right_room + @weight + @waste == total_energy

pub fn Accounts.of(lab: Lab) -> Accounts {
  claim result.weight == lab.ledger.weight and result.waste == lab.ledger.waste

  spec zones = lab.gas.zones()
  claim result.left_room == heat_in(:room(:left), zones, lab.ledger)
  claim result.right_room == heat_in(:room(:right), zones, lab.ledger)

  var left_room = 0, chamber = 0, right_room = 0
  for id, energy in lab.ledger.molecules {
    invariant left_room + chamber + right_room == lab.ledger.molecules[..id].sum()
    invariant left_room == heat_of_first(id, :room(:left), zones, lab.ledger.molecules)
    invariant right_room == heat_of_first(id, :room(:right), zones, lab.ledger.molecules)

    match lab.gas.molecules[id].place.zone() {
      :room(:left) => left_room += energy
      :chamber => chamber += energy
      :room(:right) => right_room += energy
    }
  }

  Accounts { left_room, chamber, right_room, weight: lab.ledger.weight, waste: lab.ledger.waste }
}

pub fn Accounts.total(self) -> Int {
  claim result == total_energy

  @left_room + @chamber + @right_room + @weight + @waste
}
