// What the claims mean by the heat in a zone. None of this is ever run. `zones` always lists the
// zone that each molecule is in.
import ./ledger { Ledger, MoleculeId, molecule_count }
import ./vessel { Zone }

pub spec fn count_in(zone: Zone, zones: [Zone]) -> Int { zones.count(other => other == zone) }

pub spec fn heat_in(zone: Zone, zones: [Zone], ledger: Ledger) -> Int {
  heat_of_first(molecule_count, zone, zones, ledger.molecules)
}

// This counts only the molecules whose ids are below `count`.
pub spec fn heat_of_first(count: Int, zone: Zone, zones: [Zone], energies: [Size]) -> Int {
  range_list(0, count).sum(id => share_of(id, zone, zones, energies))
}

spec fn share_of(id: Int, zone: Zone, zones: [Zone], energies: [Size]) -> Int {
  if zones.get(id) == zone { energies.get(id) else 0 } else { 0 }
}

// A zone's heat doesn't depend on where the molecules outside it go.
pub proof fn heat_ignores_outsiders(zone: Zone, one: [Zone], other: [Zone], ledger: Ledger) {
  claim if every id in 0..molecule_count { (one.get(id) == zone) == (other.get(id) == zone) } {
    heat_in(zone, one, ledger) == heat_in(zone, other, ledger)
  }
}

// If only two molecules' energies change, then only their zones' heat does, and by just as much.
pub proof fn heat_follows_pair(
  zone: Zone,
  zones: [Zone],
  before: Ledger,
  after: Ledger,
  first: MoleculeId,
  second: MoleculeId,
) {
  spec (was, now) = (before.molecules, after.molecules)

  require every id in 0..molecule_count { id == first or id == second or now[id] == was[id] }

  spec first_gain = share_of(first, zone, zones, now) - share_of(first, zone, zones, was)
  spec second_gain = share_of(second, zone, zones, now) - share_of(second, zone, zones, was)
  claim heat_in(zone, zones, after) - heat_in(zone, zones, before)
    == (if first == second { first_gain } else { first_gain + second_gain })

  halfway = was.with_item_at(first, now[first])

  // Change the first molecule, and then the second.
  heat_follows_one(zone, zones, was, halfway, first)
  heat_follows_one(zone, zones, halfway, now, second)
}

proof fn heat_follows_one(
  zone: Zone,
  zones: [Zone],
  was: [Size],
  now: [Size],
  changed: MoleculeId,
) {
  require every id in 0..molecule_count { id == changed or now.get(id) == was.get(id) }
  claim heat_of_first(molecule_count, zone, zones, now) - share_of(changed, zone, zones, now)
    == heat_of_first(molecule_count, zone, zones, was) - share_of(changed, zone, zones, was)

  sum_differs_at(
    range_list(0, molecule_count),
    changed,
    id => share_of(id, zone, zones, was),
    id => share_of(id, zone, zones, now),
  )
}
