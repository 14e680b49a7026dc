// A ledger whose weight has been offered all the energy of this many molecules.
fn lifted_by(count: Int) -> Ledger {
  var ledger = Ledger()
  for id in 0..count { ledger.lift(id, 298) }
  ledger
}

test "a molecule can't give more than it has" {
  var ledger = Ledger()
  ledger.transfer(0, 1, 1_000)
  expect ledger.molecules[..3] == [0, 596, 298]
}

test "the weight stops at the bell, and the molecules keep the rest" {
  ledger = lifted_by(11)
  expect ledger.weight == 3_000
  expect ledger.molecules[8..11] == [0, 260, 298]
}

test "a weight on the ground can't pay for clearing" {
  var ledger = Ledger()
  while ledger.pay_for_clearing() {}
  expect (ledger.weight, ledger.waste) == (0, 280)
}

test "clearing gets dearer as the flask warms" {
  var ledger = lifted_by(10)
  expect ledger.pay_for_clearing()
  expect (ledger.weight, ledger.waste) == (2_998, 2)

  while ledger.waste < 2_000 { expect ledger.pay_for_clearing() }
  expect (ledger.flask_kelvin(), ledger.clearing_price()) == (10, 7)
}

test "a slot costs 70 at 100 K, 71 at 101 K and 211 at 303 K" {
  expect Ledger(flask_kelvin: 100).clearing_price() == 70
  expect Ledger(flask_kelvin: 101).clearing_price() == 71

  var ledger = Ledger(flask_kelvin: 300)
  for id in 0..10 { ledger.lift(id, 298) }
  while ledger.waste < 750 { expect ledger.pay_for_clearing() }
  expect (ledger.flask_kelvin(), ledger.clearing_price()) == (303, 211)
}

test "in any flask, from empty to full, a slot costs kT ln 2, rounded up" {
  for start in 2..=300 {
    var ledger = Ledger(flask_kelvin: start), giver = 0
    while ledger.waste < 3_000 {
      while ledger.weight < 300 {
        ledger.lift(giver, 298)
        giver += 1
      }

      before = ledger.waste
      expect ledger.pay_for_clearing()
      expect F64(ledger.waste - before) == (F64(start + before / 250) * F64(2).ln()).ceil()
    }
  }
}
