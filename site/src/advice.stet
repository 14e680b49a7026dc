// The note in the ledger's margin, which says what's going on and what to try.
import ./rules/engine { efficiency_percent }
import ./rules/lab { Controls, Lab }

// Below this, the engine hardly turns.
const useful_efficiency = 15

// From about this price up, measuring costs as much as sorting earns.
const ruinous_price = 7

pub fn advice(lab: Lab, controls: Controls) -> Text {
  match lab.outcome() {
    some(:rang_the_bell) => "The bell! That weight was lifted by heat alone."
    some(:filled_the_flask) => "The flask is full. Forgetting cost too much, and this run is lost."
    none => trouble(lab, controls) else progress(lab)
  }
}

fn trouble(lab: Lab, controls: Controls) -> Text? {
  if controls.operator != :keeper {
    return "Your turn. Ferry orange molecules to the right, and blue ones to the left."
  }

  if controls.throttle == 0 { return "The throttle is shut, so the weight can't rise." }

  price = lab.ledger.clearing_price()
  if lab.keeper.memory.is_full() and lab.ledger.weight < price {
    return "The weight can't pay to clear the memory. Sort by hand to earn more, or start anew."
  }

  if lab.keeper.memory.is_full() {
    return "The memory is full. Clear it, so the keeper can go on."
  }

  if price >= ruinous_price {
    return "The flask has warmed up, and forgetting is getting dear."
  }

  none
}

fn progress(lab: Lab) -> Text {
  efficiency = efficiency_percent(lab.kelvin(:left), lab.kelvin(:right))
  if efficiency < useful_efficiency {
    return "The keeper is letting fast molecules go right, and slow ones go left."
  }

  "The rooms have drawn apart, and the engine turns {efficiency}% of the heat it takes into work."
}

test "the advice follows a keeper who runs out of work to spend" {
  var lab = Lab(1)
  idle = Controls { throttle: 0 }
  expect advice(lab, idle).starts_with("The throttle is shut")

  for _ in 0..90 * 60 { lab.tick(idle) }
  expect advice(lab, Controls {}).starts_with("The weight can't pay")
}
