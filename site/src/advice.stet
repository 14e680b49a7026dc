// The note in the ledger's margin, which says what's going on and what to try.
import ./rules/engine { Throttle, efficiency_percent, least_gap_percent }
import ./rules/keeper { Keeper }
import ./rules/lab { Controls, Lab }

// From about this price up, measuring costs as much as sorting earns.
const ruinous_price = 7

pub fn advice(lab: Lab, controls: Controls) -> Text {
  match lab.outcome() {
    some(:rang_the_bell) => "The bell! That weight was lifted by heat alone."
    some(:filled_the_flask) => "The flask is full. Forgetting cost too much, and this run is lost."
    some(:went_bankrupt) => "Bankrupt. The weight couldn't pay for a slot, and this run is lost."
    none => match (trouble(lab, controls), why_still(lab, controls.throttle)) {
      (some(note), some(reason)) => "{note} {reason}"
      (some(note), none) => note
      (none, some(reason)) =>
        "The keeper is letting fast molecules go right, and slow ones go left. {reason}"
      (none, none) => "The rooms have drawn apart, and the engine turns {efficiency(lab)}% of the heat it takes into work."
    }
  }
}

fn trouble(lab: Lab, controls: Controls) -> Text? {
  if lab.seconds_left() is some(seconds) {
    doors = if controls.operator == :keeper { "" } else { ", so a shut door stays shut" }
    return "The weight can't pay to clear the memory{doors}. Bankrupt in {seconds.with_noun("second")}."
  }

  if controls.operator != :keeper { return by_hand(lab.keeper) }

  if lab.keeper.memory.is_full() {
    return "The memory is full. Clear it, so the keeper can go on."
  }

  if lab.ledger.clearing_price() >= ruinous_price {
    return "The flask has warmed up, and forgetting is getting dear."
  }

  none
}

fn by_hand(keeper: Keeper) -> Text {
  if keeper.is_clearing() {
    return "A shut door stays shut while the memory is being cleared."
  }

  if keeper.memory.is_full() {
    return "The memory is full, so a shut door stays shut until you clear it."
  }

  "Your turn. Ferry orange molecules to the right, and blue ones to the left."
}

// Why the engine is standing still, if it is.
fn why_still(lab: Lab, throttle: Throttle) -> Text? {
  if throttle == 0 { return "The throttle is shut, so the weight can't rise." }
  if efficiency(lab) < least_gap_percent {
    return "The engine is waiting for a {least_gap_percent}% difference."
  }

  none
}

fn efficiency(lab: Lab) -> Int { efficiency_percent(lab.kelvin(:left), lab.kelvin(:right)) }

test "the advice follows a keeper who runs out of work to spend" {
  var lab = Lab(1)
  idle = Controls { throttle: 0 }
  expect advice(lab, idle).ends_with("The throttle is shut, so the weight can't rise.")

  while lab.seconds_left() is none { lab.tick(idle) }
  expect advice(lab, Controls {})
    == "The weight can't pay to clear the memory. Bankrupt in 30 seconds."

  for _ in 0..30 * 60 - 1 { lab.tick(idle) }
  expect advice(lab, Controls { operator: :student(none) })
    == "The weight can't pay to clear the memory, so a shut door stays shut. Bankrupt in 1 second."

  lab.tick(idle)
  expect advice(lab, idle).ends_with("this run is lost.")
}

test "the advice says when the engine is waiting for a difference, whoever works the doors" {
  var lab = Lab(1), waits = 0
  for _ in 0..30 * 60 {
    lab.tick(Controls {})
    (left, right) = (lab.kelvin(:left), lab.kelvin(:right))
    is_waiting = 100 * (left - right).abs() < 15 * max(left, right)
    if is_waiting { waits += 1 }
    for controls in [Controls {}, Controls { operator: :student(none) }] {
      expect advice(lab, controls).contains("waiting for a 15% difference") == is_waiting
    }
  }

  expect 0 < waits < 30 * 60
}
