import vectors { vec2 }

// Under this policy, a molecule of a new ledger is fast, at 420 meters a second.
const lenient = Policy { slow_below: 100, fast_above: 400 }

// A gas whose first molecules are on the passage's center line, going right.
fn arriving_at(xs: [Int]) -> Gas {
  var molecules = copy Gas(1).molecules
  for id, x in xs {
    molecules[id] = Molecule { place: vessel.Place { x, y: 0 }, heading: vec2(1.0, 0.0) }
  }

  Gas.of(molecules)
}

fn after_watching(gas: Gas, policy: Policy) -> Keeper {
  var keeper = Keeper()
  for _ in 0..40 { keeper.watch(gas, Ledger(), policy) }
  keeper
}

fn readings(keeper: Keeper) -> List<Reading> {
  keeper.memory.slots.map(slot => match slot {
    :reading(reading) => reading
    :opening => panic("nobody opened a door by hand")
  })
}

fn clear(edit keeper: Keeper, edit ledger: Ledger) {
  keeper.start_clearing()
  while keeper.is_clearing() { keeper.go_on_clearing(edit ledger) }
}

test "a molecule on a porch is judged by its speed and its direction" {
  policy = Policy { slow_below: 300, fast_above: 500 }
  expect judge(:room(:left), 501, :right, policy) == :admit(:right)
  expect judge(:room(:left), 500, :right, policy) == :refuse
  expect judge(:room(:left), 501, :left, policy) == :refuse
  expect judge(:room(:left), 299, :right, policy) == :refuse
  expect judge(:room(:right), 299, :left, policy) == :admit(:left)
  expect judge(:room(:right), 300, :left, policy) == :refuse
  expect judge(:room(:right), 299, :right, policy) == :refuse
  expect judge(:room(:right), 501, :left, policy) == :refuse
}

test "a stowaway is sorted if it can be, and otherwise sent on its way" {
  policy = Policy { slow_below: 300, fast_above: 500 }
  direction = each(Side.left, Side.right)
  expect judge(:chamber, 501, direction, policy) == :admit(:right)
  expect judge(:chamber, 299, direction, policy) == :admit(:left)
  expect judge(:chamber, 400, direction, policy) == :admit(direction)
}

test "a molecule is measured once on each visit" {
  gas = arriving_at([-11_000])
  var keeper = after_watching(gas, lenient)
  expect readings(keeper) == [Reading { molecule: 0, speed: 420, verdict: :admit(:right) }]

  keeper.expire_readings(arriving_at([-13_000]))
  keeper.watch(gas, Ledger(), lenient)
  expect readings(keeper).map(reading => reading.is_current) == [false, true]
}

test "a refused molecule that slips into the chamber is measured again" {
  var keeper = after_watching(arriving_at([-11_000]), Policy {})
  keeper.expire_readings(arriving_at([0]))
  keeper.watch(arriving_at([0]), Ledger(), Policy {})
  expect readings(keeper).map(reading => reading.verdict) == [:refuse, :admit(:right)]
}

test "an admitted molecule's reading stays current all the way through the passage" {
  var keeper = after_watching(arriving_at([-11_000]), lenient), seen = List<Bool>()
  for x in [-8_000, 0, 12_000, 12_001, 11_000] {
    keeper.expire_readings(arriving_at([x]))
    seen.push(readings(keeper)[0].is_current)
  }

  expect seen == [true, true, true, false, false]
}

test "each door opens in turn, just as an admitted molecule reaches it" {
  keeper = after_watching(arriving_at([-11_000]), lenient)
  doors = [-11_000, -8_500, 0, 4_500, 7_000].map(x => keeper.call(arriving_at([x]))?.door)
  expect doors == [none, some(Side.left), none, some(Side.right), none]
}

test "a door is called for three ticks before the molecule would hit it" {
  keeper = after_watching(arriving_at([-11_000]), lenient)

  // It goes 420 in a tick, and would touch the door at -7,800.
  expect keeper.call(arriving_at([-9_060]))?.door == Side.left
  expect keeper.call(arriving_at([-9_063])) is none
}

test "of two molecules that need different doors, the one that was measured first is served" {
  var keeper = after_watching(arriving_at([-20_000, -11_000]), lenient)
  keeper.watch(arriving_at([-11_000, -11_000]), Ledger(), lenient)
  expect keeper.call(arriving_at([-8_500, 4_500])) == Call { door: :right, molecule: 1 }
  expect keeper.call(arriving_at([4_500, -8_500])) == Call { door: :left, molecule: 1 }
  expect keeper.call(arriving_at([-8_500, 0])) == Call { door: :left, molecule: 0 }
}

test "no door opens on the strength of an earlier visit" {
  var keeper = after_watching(arriving_at([-11_000]), lenient)
  keeper.expire_readings(arriving_at([-13_000]))
  expect keeper.call(arriving_at([-8_500])) is none
}

test "no door opens for a molecule that's unmeasured, refused or forgotten" {
  gas = arriving_at([-8_500])
  expect Keeper().call(gas) is none
  expect after_watching(gas, Policy {}).call(gas) is none

  var keeper = after_watching(gas, lenient), ledger = Ledger()
  expect keeper.call(gas) == Call { door: :left, molecule: 0 }
  clear(edit keeper, edit ledger)
  expect keeper.call(gas) is none
}

test "the slots that she fills never call for a door, or stop a molecule from being measured" {
  gas = arriving_at([-8_500])
  var keeper = Keeper()
  for _ in 0..23 { keeper.note_opening() }
  expect keeper.call(gas) is none

  keeper.watch(gas, Ledger(), lenient)
  expect keeper.memory.is_full() and keeper.call(gas) == Call { door: :left, molecule: 0 }
}

test "a full memory takes no more measurements" {
  keeper = after_watching(arriving_at(List.filled(30, -11_000)), lenient)
  expect keeper.memory.measured == 24
}

test "clearing takes three ticks for each slot, however often it's asked for" {
  var keeper = after_watching(arriving_at(List.filled(5, -11_000)), lenient), ledger = Ledger()
  var seen = List<Int>()
  for _ in 0..7 {
    keeper.start_clearing()
    keeper.go_on_clearing(edit ledger)
    seen.push(keeper.memory.cleared)
  }

  expect seen == [1, 1, 1, 2, 2, 2, 3]
}

test "clearing goes from the oldest slot, and stops when the weight can't pay" {
  var keeper = after_watching(arriving_at(List.filled(5, -11_000)), lenient), ledger = Ledger()
  while ledger.pay_for_clearing() {}
  ledger.lift(99, 10)
  clear(edit keeper, edit ledger)
  expect readings(keeper).map(reading => Int(reading.molecule)) == [3, 4]
  expect (ledger.weight, ledger.waste) == (1, 280 + 9)
}
