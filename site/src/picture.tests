// What the GPU draws.
import math { pi }
import test_tabs { BrowserTab, becomes_true, css, wait }
import ./testing/looking {
  Hue, brightness_at, color_at, hue_at, label_centers, open_with_gpu, play, warmth,
}
import ./testing/reading { amounts }
import ./testing/twin { twin_after }

with test_tabs

// ## The rooms and the engine

test "each molecule is drawn where it is, blue if it's slow and orange if it's fast" {
  set_time_limit(10m)
  tab = open_with_gpu()
  twin = twin_after(1)

  var checked = 0
  for id, molecule in twin.gas.molecules {
    (place, energy) = (molecule.place, twin.ledger.molecules[id])
    crowd = twin.gas.molecules.count(other => {
      (other.place.x - place.x).abs() + (other.place.y - place.y).abs() < 4_000
    })

    if crowd > 1 or 140 <= energy <= 460 { continue }

    hue = hue_at(tab, F64(place.x) / 1000.0 + 0.3, F64(place.y) / 1000.0 + 0.3)
    expect hue == (if energy < 140 { :blue } else { :orange })
    checked += 1
  }

  expect checked > 20
}

test "the rooms start alike, and then the left glows blue and the right red" {
  set_time_limit(10m)
  tab = open_with_gpu()
  expect (warmth(tab, -40.0) - warmth(tab, 40.0)).abs() < 10
  play(tab, 100s)
  expect warmth(tab, -40.0) < -30 and warmth(tab, 40.0) > 30
}

// With these settings, the fourth run's left room is empty from its 197th second to its end.
fn empty_the_left_room(tab: BrowserTab) {
  tab.click("Pause")
  tab.type("Slow below", "100")
  tab.type("Fast above", "100")
  tab.type("Engine throttle", "100")
  for _ in 0..3 { tab.click("New run") }
  play(tab, 210s)
}

test "an empty room has no temperature, no trace, no frost and no efficiency" {
  set_time_limit(10m)
  tab = open_with_gpu()
  empty_the_left_room(tab)
  expect tab.texts(css(".room"))[0] == "empty 0 molecules"
  expect amounts(tab).left_room == 0
    and amounts(tab).sum() == 42_000
    and amounts(tab).total == 42_000
  expect tab.has_text(css(".advice"), "The left room is empty, so the engine stands still.")
  expect not tab.has_text(css(".advice"), "%")
  expect warmth(tab, -40.0).abs() < 20

  expect chart_column(tab, -29.7).has(:orange) and not chart_column(tab, -29.7).has(:blue)
  expect chart_column(tab, -50.0).has(:blue)
}

fn chart_column(tab: BrowserTab, x: F64) -> List<Hue> {
  List.filled_by(53, row => hue_at(tab, x, -50.4 + F64(row) * 0.4))
}

test "the piston moves, the weight climbs its ruler, and the bell rings" {
  set_time_limit(10m)
  tab = open_with_gpu()
  expect hue_at(tab, 90.0, 44.5) == :gold and hue_at(tab, 90.0, -34.5) == :dark
  expect hue_at(tab, 100.0, 48.0) == :gold and hue_at(tab, 100.0, 42.0) == :dark
  expect hue_at(tab, 93.0, -50.0) == :gold
  (piston_at_rest, quiet) = (brightness_at(tab, -2.0, 21.5), brightness_at(tab, 97.5, -53.5))
  expect piston_at_rest > 130

  play(tab, 20s)
  expect becomes_true(5s, () => brightness_at(tab, -2.0, 21.5) < 90)

  // Each stroke sends a spark down the belt, which lights up the winch.
  expect becomes_true(5s, () => color_at(tab, 77.7, 49.0).r < 200)
  expect becomes_true(10s, () => color_at(tab, 77.7, 49.0).r > 245)

  tab.set_gpu_drawing(false)
  tab.click("Fast")
  expect becomes_true(41s, () => tab.has_text(css(".advice"), "The bell!"))
  play(tab, 2s)
  expect hue_at(tab, 90.0, 44.5) == :dark and hue_at(tab, 90.0, -34.5) == :gold
  expect hue_at(tab, 100.0, -31.0) == :gold
  expect brightness_at(tab, 97.5, -53.5) > quiet + 60
}

// ## The keeper and its memory

test "each measurement lights a lamp in the color of its verdict" {
  set_time_limit(10m)
  tab = open_with_gpu()
  expect hue_at(tab, -1.0, -31.0) == :green
  expect lamps(tab).count(hue => hue != :dark) == twin_after(2).keeper.memory.measured

  play(tab, 5s)
  lit = twin_after(316).keeper.memory.slots.map(slot => {
    :reading(reading) = slot else panic("nobody opened a door by hand")
    match reading.verdict {
      :admit(:left) => Hue.blue
      :admit(:right) => Hue.orange
      :refuse => Hue.pale
    }
  })

  expect lit.has(:blue) and lit.has(:orange) and lit.has(:pale)
  expect lamps(tab) == lit + List.filled(24 - lit.size, Hue.dark)

  // After an early clearing, the lamps carry on from where they had got to.
  tab.click("Clear memory")
  play(tab, 1s)
  expect lamps(tab).find_where(hue => hue != :dark) == lit.size
}

test "a door that she opens lights a green lamp" {
  set_time_limit(10m)
  tab = open_with_gpu()
  earlier = lamps(tab).count(hue => hue != :dark)
  tab.press("a")
  play(tab, 1s)
  expect lamps(tab)[earlier..] == [Hue.green] + List.filled(23 - earlier, Hue.dark)
}

fn lamps(tab: BrowserTab) -> List<Hue> {
  List.filled_by(24, slot => {
    angle = pi - 0.18 + F64(slot) * (pi + 0.36) / 23.0
    hue_at(tab, angle.cos() * 20.0 + 0.3, angle.sin() * 20.0 - 27.7)
  })
}

test "a measured molecule has a ring around it" {
  set_time_limit(10m)
  (tab, twin) = (open_with_gpu(), twin_after(1))
  reading = twin.keeper.memory.slots[0].current() else panic("nothing was measured")
  place = twin.gas.molecules[reading.molecule].place
  (x, y) = (F64(place.x) / 1000.0, F64(place.y) / 1000.0)
  for hour in 0..12 {
    (across, down) = ((F64(hour) * pi / 6.0).cos(), (F64(hour) * pi / 6.0).sin())
    expect [1.9, 2.1].any(
      radius => brightness_at(tab, x + across * radius, y + down * radius) > 140
    )
  }
}

test "a door that's opened by hand lifts, the other shuts, and the keeper falls asleep" {
  set_time_limit(10m)
  tab = open_with_gpu()
  expect hue_at(tab, -2.9, -28.2) == :pale
  tab.click("By hand")
  play(tab, 2s)
  expect shut_doors(tab) == (true, true)
  expect hue_at(tab, -2.9, -26.6) == :green

  for (button, expected) in [
    ("Left door", (false, true)), ("Right door", (true, false)), ("Right door", (true, true)),
  ] {
    tab.click(button)
    wait(250ms)
    expect shut_doors(tab) == expected
  }
}

fn shut_doors(tab: BrowserTab) -> (Bool, Bool) { (is_shut(tab, -6.6), is_shut(tab, 6.4)) }

fn is_shut(tab: BrowserTab, x: F64) -> Bool {
  [-3.0, -1.0, 1.0, 3.0].all(y => color_at(tab, x, y).g > 170)
}

test "clearing the memory sends violet sparks to the flask, which fills" {
  set_time_limit(10m)
  tab = open_with_gpu()
  expect hue_at(tab, 36.0, -25.3) == :dark and hue_at(tab, 36.0, -53.7) == :dark

  play(tab, 8s)
  expect becomes_true(4s, () => hue_at(tab, 36.0, -53.7) == :violet)
  play(tab, 60s)
  expect hue_at(tab, 31.0, -27.0) == :violet and hue_at(tab, 36.0, -40.0) == :dark

  // A new run empties it, even during a pause.
  tab.click("Pause")
  tab.click("New run")
  wait(250ms)
  expect hue_at(tab, 31.0, -27.0) == :dark
}

// ## The charts

test "the charts show the left room slowing down and the right one speeding up" {
  set_time_limit(10m)
  tab = open_with_gpu()
  expect hue_at(tab, -39.9, 29.0) == :orange and hue_at(tab, 36.8, 29.0) == :blue
  play(tab, 120s)

  // At 110 seconds, the rooms were at 228 K and 366 K.
  expect tab.texts(css(".kelvins")) == ["150 K", "250 K", "350 K", "450 K"]
  expect hue_at(tab, -36.8, -35.2) == :blue and hue_at(tab, -36.8, -44.4) == :orange
  expect hue_at(tab, -36.8, -31.0) == :gold and hue_at(tab, -31.0, -31.0) == :pale

  // These are each room's bars for 225 and 725 meters a second.
  expect bar_height(tab, -52.2) > bar_height(tab, 30.8) > 0
  expect bar_height(tab, -32.7) < bar_height(tab, 50.3)
}

fn bar_height(tab: BrowserTab, x: F64) -> Int {
  List
    .filled_by(30, row => brightness_at(tab, x, 43.0 - F64(row) / 2.0))
    .count(level => level > 130)
}

test "at throttle 5, the wall chart's pens are where its figures put the rooms' temperatures" {
  set_time_limit(10m)
  tab = open_with_gpu()
  tab.type("Engine throttle", "5")
  play(tab, 247s)
  expect tab.texts(css(".room strong")) == ["148 K", "476 K"]
  expect hue_at(tab, -28.5, chart_y(tab, 148)) == :blue
  expect hue_at(tab, -28.5, chart_y(tab, 476)) == :orange
}

// Reads the wall chart's figures as a student would, to find the height of a temperature.
fn chart_y(tab: BrowserTab, kelvin: Int) -> F64 {
  figures = tab.texts(css(".kelvins")).filter_map(text => text.strip_suffix(" K")?.to_float())
  heights = label_centers(tab, ".kelvins").map(((_, y)) => y)
  heights[0] + (heights[1] - heights[0]) * (F64(kelvin) - figures[0]) / (figures[1] - figures[0])
}
