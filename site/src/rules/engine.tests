import ./staging { rooms_at }

// A new gas has its even molecules on the left. This leaves one room at 447 K, and one at 149 K.
fn with_hot_room(room: Side) -> Ledger {
  var ledger = Ledger()
  for left in 0..140 by 2 {
    match room {
      :left => ledger.transfer(left + 1, left, 149)
      :right => ledger.transfer(left, left + 1, 149)
    }
  }

  ledger
}

fn first_stroke(gas: Gas, edit ledger: Ledger, throttle: Throttle) -> Stroke? {
  var engine = Engine()
  for _ in 0..600 {
    if engine.turn(gas, edit ledger, throttle) is some(stroke) { return stroke }
  }

  none
}

test "between 447 K and 149 K, two thirds of the heat lifts the weight" {
  (gas, hot_room) = (Gas(1), each(Side.left, Side.right))
  var ledger = with_hot_room(hot_room)
  stroke = first_stroke(gas, edit ledger, 50) else panic("the engine didn't run")
  expect gas.molecules[stroke.giver].place.zone() == :room(hot_room)
  expect ledger.molecules[stroke.giver] == 447 - 149
  expect ledger.molecules[stroke.taker] == 149 + 50
  expect ledger.weight == 280 + 99
}

// The rooms read 446 K and 149 K, which would allow 99.2 of the 149. Their real limit is 98.9.
test "rounding the temperatures doesn't take a stroke past Carnot's limit" {
  var ledger = with_hot_room(:right)
  ledger.transfer(1, 0, 69)
  stroke = first_stroke(Gas(1), edit ledger, 50) else panic("the engine didn't run")
  expect ledger.molecules[stroke.giver] == 447 - 149
  expect ledger.weight == 280 + 98
}

test "a stroke uses the molecule that's nearest to each room's plate" {
  var molecules = copy Gas(1).molecules
  molecules[10].place = vessel.Place { x: -13_000, y: 14_000 }
  molecules[21].place = vessel.Place { x: 13_000, y: 14_000 }
  var ledger = with_hot_room(:right)
  expect first_stroke(Gas.of(molecules), edit ledger, 50)
    == Stroke { giver: 21, taker: 10, heat: 149, work: 99 }
}

test "the crank's speed follows the throttle" {
  (throttle, notches) = each((25, 1_856), (50, 3_713), (100, 7_426))
  var engine = Engine(), ledger = with_hot_room(:right)
  expect engine.turn(Gas(1), edit ledger, throttle) is none
  expect engine.crank == notches
}

test "the engine stands still with its throttle shut" {
  var ledger = with_hot_room(:right)
  expect first_stroke(Gas(1), edit ledger, 0) is none
}

test "the engine stands still between 300 K and 256 K, and turns between 300 K and 255 K" {
  (cold, throttle) = (each(256, 255), each(0, 1, 50, 100))
  (gas, start) = if each(Side.left, Side.right) == :left {
    rooms_at(300, cold)
  } else {
    rooms_at(cold, 300)
  }

  var engine = Engine(), ledger = copy start
  for _ in 0..600 { _ = engine.turn(gas, edit ledger, throttle) }
  expect (engine.crank > 0) == (cold == 255 and throttle > 0)
  expect (ledger.weight > 280) == (cold == 255 and throttle >= 50)
}

test "an empty room can't take the engine's heat" {
  crowded = Gas.of(List.filled(140, Gas(1).molecules[0]))
  var ledger = Ledger()
  expect first_stroke(crowded, edit ledger, 100) is none
}

expect efficiency_percent(100, 400) == 75
expect efficiency_percent(0, 0) == 0
