// The note in the ledger's margin, which says what's going on and what to try.
import ./rules/engine { Throttle, efficiency_percent, least_gap_percent }
import ./rules/keeper { Keeper }
import ./rules/lab { Controls, Lab }

// From about this temperature of the flask up, measuring costs as much as sorting earns. A slot
// then costs 7.
const ruinous_kelvin = 9

pub fn advice(lab: Lab, controls: Controls) -> Text {
  match lab.outcome() {
    some(:rang_the_bell) => "The bell! That weight was lifted by heat alone."
    some(:filled_the_flask) => "The flask is full. Forgetting cost too much, and this run is lost."
    some(:went_bankrupt) => "Bankrupt. The weight couldn't pay for a slot, and this run is lost."
    none => match (trouble(lab, controls), engine_state(lab, controls.throttle)) {
      (some(note), :still(reason)) => "{note} {reason}"
      (some(note), :turning(_)) => note
      (none, :still(reason)) =>
        "The keeper is letting fast molecules go right, and slow ones go left. {reason}"
      (none, :turning(share)) =>
        "The rooms have drawn apart, and the engine turns {share}% of the heat it takes into work."
    }
  }
}

fn trouble(lab: Lab, controls: Controls) -> Text? {
  if lab.seconds_left() is some(seconds) {
    doors = if controls.operator == :keeper { "" } else { ", so a shut door stays shut" }
    time = seconds.with_noun("second")
    return "The weight can't pay to clear the memory{doors}. Bankrupt in {time}."
  }

  if controls.operator != :keeper { return by_hand(lab.keeper) }

  if lab.keeper.memory.is_full() {
    return "The memory is full. Clear it, so the keeper can go on."
  }

  if lab.ledger.flask_kelvin() < ruinous_kelvin { return none }
  if lab.ledger.empty_flask_kelvin >= ruinous_kelvin {
    return "The flask was warm from the start, so forgetting is dear."
  }

  "The flask has warmed up, and forgetting is getting dear."
}

fn by_hand(keeper: Keeper) -> Text {
  if keeper.is_clearing() {
    return "A shut door stays shut while the memory is being cleared."
  }

  if keeper.memory.is_full() {
    return "The memory is full, so a shut door stays shut until you clear it."
  }

  "Your turn. Ferry orange molecules to the right, and blue ones to the left."
}

type EngineState = turning(efficiency: Int) | still(reason: Text)

fn engine_state(lab: Lab, throttle: Throttle) -> EngineState {
  if throttle == 0 {
    return :still("The throttle is shut, so the weight can't rise.")
  }

  left = lab.kelvin(:left) else return :still("The left room is empty, so the engine stands still.")
  right =
    lab.kelvin(:right) else return :still("The right room is empty, so the engine stands still.")
  if min(left, right) == 0 { return :still("The engine can't use a room at 0 K.") }

  efficiency = efficiency_percent(left, right)
  if efficiency >= least_gap_percent { return :turning(efficiency) }
  :still("The engine is waiting for a {least_gap_percent}% difference.")
}
