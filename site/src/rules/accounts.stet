// The ledger as the student reads it, with the molecules' energy added up by where they are.
import ./lab { Lab }
import ./ledger { total_energy }

pub data Accounts { left_room: Int, chamber: Int, right_room: Int, weight: Int, waste: Int }

pub fn Accounts.of(lab: Lab) -> Accounts {
  claim result.left_room + result.chamber + result.right_room + result.weight + result.waste
    == total_energy
  claim result.weight == lab.ledger.weight and result.waste == lab.ledger.waste

  var left_room = 0, chamber = 0, right_room = 0
  for id, energy in lab.ledger.molecules {
    invariant left_room + chamber + right_room == lab.ledger.molecules[..id].sum()

    match lab.gas.molecules[id].place.zone() {
      :room(:left) => left_room += energy
      :chamber => chamber += energy
      :room(:right) => right_room += energy
    }
  }

  Accounts { left_room, chamber, right_room, weight: lab.ledger.weight, waste: lab.ledger.waste }
}

pub fn Accounts.total(self) -> Int { @left_room + @chamber + @right_room + @weight + @waste }
