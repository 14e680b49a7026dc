// A ledger whose weight has been offered all the energy of this many molecules.
fn lifted_by(count: Int) -> Ledger {
  var ledger = Ledger()
  for id in 0..count { ledger.lift(id, 298) }
  ledger
}

test "a molecule can't give more than it has" {
  var ledger = Ledger()
  ledger.transfer(0, 1, 1_000)
  expect ledger.molecules[..3] == [0, 596, 298]
}

test "the weight stops at the bell, and the molecules keep the rest" {
  ledger = lifted_by(11)
  expect ledger.weight == 3_000
  expect ledger.molecules[8..11] == [0, 260, 298]
}

test "a weight on the ground can't pay for clearing" {
  var ledger = Ledger()
  while ledger.pay_for_clearing() {}
  expect (ledger.weight, ledger.waste) == (0, 280)
}

test "clearing gets dearer as the flask warms" {
  var ledger = lifted_by(10)
  expect ledger.pay_for_clearing()
  expect (ledger.weight, ledger.waste) == (2_998, 2)

  while ledger.waste < 2_000 { expect ledger.pay_for_clearing() }
  expect (ledger.flask_kelvin(), ledger.clearing_price()) == (10, 7)
}
