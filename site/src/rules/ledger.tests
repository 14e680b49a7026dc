// A ledger whose weight has been given all the energy of this many molecules.
fn lifted_by(count: Int) -> Ledger {
  var ledger = Ledger()
  for id in 0..count { ledger.lift(id, 300) }
  ledger
}

test "a molecule can't give more than it has" {
  var ledger = Ledger()
  ledger.transfer(0, 1, 1_000)
  expect ledger.molecules[..3] == [0, 600, 300]
}

test "the weight stops at the bell, and the molecules keep the rest" {
  ledger = lifted_by(21)
  expect ledger.weight == 6_000
  expect ledger.molecules[19..21] == [0, 300]
}

test "a weight on the ground can't pay for clearing" {
  var ledger = Ledger()
  expect not ledger.pay_for_clearing()
}

test "clearing gets dearer as the flask warms" {
  var ledger = lifted_by(20)
  expect ledger.pay_for_clearing()
  expect (ledger.weight, ledger.waste) == (5_997, 3)

  while ledger.waste < 3_600 { expect ledger.pay_for_clearing() }
  expect (ledger.flask_kelvin(), ledger.clearing_price()) == (40, 28)
}
