import test_tabs { BrowserTab, becomes_true, css, open_tab, wait }
import ./looking { brightness_at, hue_at, open_with_gpu, play }
import ./rules/lab { Controls, Lab }
import ./session

with test_tabs

// ## The picture

test "each molecule is drawn where it is, blue if it's slow and orange if it's fast" {
  set_time_limit(120s)
  tab = open_with_gpu()
  var twin = Lab(session.first_seed)
  twin.tick(Controls {})

  var checked = 0
  for id, molecule in twin.gas.molecules {
    (place, energy) = (molecule.place, twin.ledger.molecules[id])
    crowd = twin.gas.molecules.count(other => {
      (other.place.x - place.x).abs() + (other.place.y - place.y).abs() < 4_000
    })

    if crowd > 1 or 140 <= energy <= 460 { continue }

    hue = hue_at(tab, F64(place.x) / 1000.0 + 0.3, F64(place.y) / 1000.0 + 0.3)
    expect hue == (if energy < 140 { :blue } else { :orange })
    checked += 1
  }

  expect checked > 20
}

test "the rooms start alike, and then the left glows blue and the right red" {
  set_time_limit(180s)
  tab = open_with_gpu()
  expect (warmth(tab, 180.0) - warmth(tab, 580.0)).abs() < 10
  play(tab, 40s)
  expect warmth(tab, 180.0) < -30 and warmth(tab, 580.0) > 30
}

// How much redder than blue a column of a room is. The median leaves out passing molecules.
fn warmth(tab: BrowserTab, column: F64) -> Int {
  colors = List.filled_by(9, row => tab.color_at(css("canvas"), column, 220.0 + F64(row) * 20.0))
  colors.map(color => color.r - color.b).sorted()[4]
}

test "the piston moves, the weight climbs its ruler, and the bell rings" {
  set_time_limit(300s)
  tab = open_with_gpu()
  expect hue_at(tab, 90.0, 44.5) == :gold and hue_at(tab, 90.0, -34.5) == :dark
  expect hue_at(tab, 100.0, 48.0) == :gold and hue_at(tab, 100.0, 42.0) == :dark
  expect hue_at(tab, 93.0, -50.0) == :gold
  (piston_at_rest, quiet) = (brightness_at(tab, -2.0, 21.5), brightness_at(tab, 97.5, -53.5))
  expect piston_at_rest > 130

  play(tab, 20s)
  expect becomes_true(5s, () => brightness_at(tab, -2.0, 21.5) < 90)

  play(tab, 80s)
  expect hue_at(tab, 90.0, 44.5) == :dark and hue_at(tab, 90.0, -34.5) == :gold
  expect hue_at(tab, 100.0, -31.0) == :gold
  expect brightness_at(tab, 97.5, -53.5) > quiet + 60
}

test "a browser with no GPU is told so" {
  tab = open_tab("/")
  expect tab.is_visible("The picture needs WebGPU, which this browser doesn't offer.")
}
