import test_tabs { css, wait }
import ./rules/staging { lab_with_rooms }
import ./testing/opening { open_page }
import ./testing/reading { amounts }

test "the advice follows a keeper who runs out of work to spend" {
  var lab = Lab(1)
  idle = Controls { throttle: 0 }
  expect advice(lab, idle).ends_with("The throttle is shut, so the weight can't rise.")

  while lab.seconds_left() is none { lab.tick(idle) }
  expect advice(lab, Controls {})
    == "The weight can't pay to clear the memory. Bankrupt in 30 seconds."

  for _ in 0..30 * 60 - 1 { lab.tick(idle) }
  expect advice(lab, Controls { operator: :student(none) })
    == "The weight can't pay to clear the memory, so a shut door stays shut. Bankrupt in 1 second."

  lab.tick(idle)
  expect advice(lab, idle).ends_with("this run is lost.")
}

test "the advice says when the engine is waiting for a difference, whoever works the doors" {
  var lab = Lab(1), waits = 0
  for _ in 0..30 * 60 {
    lab.tick(Controls {})
    (some(left), some(right)) =
      (lab.kelvin(:left), lab.kelvin(:right)) else panic("a room is empty")
    is_waiting = 100 * (left - right).abs() < 15 * max(left, right)
    if is_waiting { waits += 1 }
    for controls in [Controls {}, Controls { operator: :student(none) }] {
      expect advice(lab, controls).contains("waiting for a 15% difference") == is_waiting
    }
  }

  expect 0 < waits < 30 * 60
}

test "the advice gives no percentage if a room is empty or at 0 K" {
  (left, right, reason) = each(
    (none, some(298), "The left room is empty"),
    (some(298), none, "The right room is empty"),
    (some(0), some(298), "a room at 0 K"),
  )
  controls = each(Controls {}, Controls { operator: :student(none) })
  note = advice(lab_with_rooms(left, right), controls)
  expect note.contains(reason) and not note.contains("%")
}

test "the advice only says that the flask has warmed up if that's what made forgetting dear" {
  set_time_limit(120s)
  (kelvin, is_dear_at_first) = each((2, false), (8, false), (9, true), (300, true))
  var lab = Lab(6, flask_kelvin: kelvin)
  while lab.ledger.clearing_price() < 7 or lab.keeper.memory.is_full() {
    expect not advice(lab, Controls {}).contains("dear")
    lab.tick(Controls {})
  }

  note = advice(lab, Controls {})
  expect note.starts_with("The flask was warm from the start") == is_dear_at_first
  expect note.starts_with("The flask has warmed up") == not is_dear_at_first
}

test "the advice counts down to bankruptcy, except during a pause, until the weight can pay"
    with test_tabs {
  set_time_limit(5m)
  tab = open_page()
  tab.type("Engine throttle", "0")
  wait(65s)
  expect tab.has_text(css(".advice"), "Bankrupt in 20 seconds. The throttle is shut")
  tab.click("Pause")
  wait(40s)
  expect tab.has_text(css(".advice"), "Bankrupt in 20 seconds.")
  tab.click("Normal")
  wait(5s)
  expect tab.has_text(css(".advice"), "Bankrupt in 15 seconds.")

  tab.type("Engine throttle", "100")
  wait(20s)
  expect not tab.has_text(css(".advice"), "Bankrupt") and amounts(tab).waste > 280
}
