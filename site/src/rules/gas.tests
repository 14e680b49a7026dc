fn run(edit gas: Gas, edit ledger: Ledger, airlock: Airlock, ticks: Int) {
  for _ in 0..ticks {
    gas.drift(ledger, airlock)
    gas.collide(edit ledger)
  }
}

// Puts molecules 0 and 1 in the passage, with 0 going right and 1 on its right.
fn with_pair(x: Int, second_heading: Vector) -> Gas {
  var gas = Gas(1)
  gas.molecules[0] = Molecule { place: Place { x, y: 0 }, heading: vec2(1.0, 0.0) }
  gas.molecules[1] = Molecule { place: Place { x: x + 1_500, y: 0 }, heading: second_heading }
  gas
}

expect speed_of(300) == 422

test "in a tick, a molecule goes as many grains as its speed, the way that it's heading" {
  (gift, expected) = each((0, Place { x: 252, y: -336 }), (298, Place { x: 356, y: -475 }))
  var gas = Gas(1), ledger = Ledger()
  gas.molecules[0] = Molecule { place: Place { x: 0, y: 0 }, heading: vec2(0.6, -0.8) }
  ledger.transfer(1, 0, gift)
  gas.drift(ledger, Airlock())
  expect gas.molecules[0].place == expected
}

test "a molecule that hits another squarely on its side hands over all its energy" {
  var gas = with_pair(0, vec2(0.0, 1.0)), ledger = Ledger()
  gas.collide(edit ledger)
  expect ledger.molecules[..2] == [0, 596]
  expect (gas.molecules[1].heading - vec2(0.7071, 0.7071)).length() < 0.001
}

test "equal molecules that meet head on both turn back, and only once" {
  var gas = with_pair(0, vec2(-1.0, 0.0)), ledger = Ledger()
  for _ in 0..2 { gas.collide(edit ledger) }
  expect ledger.molecules[..2] == [298, 298]
  expect gas.molecules[..2].map(molecule => molecule.heading.x.round_to(9)) == [-1.0, 1.0]
}

test "molecules don't collide through a door" {
  var gas = with_pair(vessel.door_x - 700, vec2(0.0, 1.0)), ledger = Ledger()
  gas.collide(edit ledger)
  expect ledger.molecules[..2] == [298, 298]
}

test "the sweep finds the same pairs as comparing every molecule with every other" {
  var gas = Gas(each(0..5)), expected = List<(Int, Int)>()
  for first, a in gas.molecules {
    for second, b in gas.molecules {
      (dx, dy) = (a.place.x - b.place.x, a.place.y - b.place.y)
      if first < second and dx * dx + dy * dy < 1_800 * 1_800 { expected.push((first, second)) }
    }
  }

  expect not expected.is_empty()
  expect gas.touching_pairs().map(((a, b)) => (Int(min(a, b)), Int(max(a, b)))).sorted() == expected
}

test "behind shut doors, each room keeps its molecules and its heat" {
  var gas = Gas(2), ledger = Ledger()
  run(edit gas, edit ledger, Airlock(), 600)
  for room in Side.all {
    expect (gas.inside(room).size, gas.kelvin(room, ledger)) == (70, 298)
  }
}

// Boltzmann's law puts 1 - 1/e of them, or 63%, below the mean.
test "collisions spread the energies as they do in a real gas" {
  var gas = Gas(3), ledger = Ledger(), below_mean = 0
  run(edit gas, edit ledger, Airlock(), 200)
  for _ in 0..50 {
    run(edit gas, edit ledger, Airlock(), 30)
    below_mean += ledger.molecules.count(energy => energy < 298)
  }

  expect 60 <= below_mean * 100 / (50 * molecule_count) <= 66
}

test "the lure gathers a crowd" {
  var gas = Gas(4), ledger = Ledger()
  spot = Place { x: -40_000, y: 0 }
  before = gas.molecules.count(molecule => offset(molecule.place, spot).length() < 10_000.0)
  for _ in 0..300 {
    gas.lure(vec2(-40_000.0, 0.0))
    run(edit gas, edit ledger, Airlock(), 1)
  }

  after = gas.molecules.count(molecule => offset(molecule.place, spot).length() < 10_000.0)
  expect after > 2 * before
}
