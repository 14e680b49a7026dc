import test_tabs { BrowserTab, css, open_tab, wait }
import ./looking { hue_at, open_with_gpu, play }
import ./rules/lab { Controls, Lab }
import ./session

with test_tabs

// ## The picture

test "each molecule is drawn where it is, blue if it's slow and orange if it's fast" {
  set_time_limit(120s)
  tab = open_with_gpu()
  var twin = Lab(session.first_seed)
  twin.tick(Controls {})

  var checked = 0
  for id, molecule in twin.gas.molecules {
    (place, energy) = (molecule.place, twin.ledger.molecules[id])
    crowd = twin.gas.molecules.count(other => {
      (other.place.x - place.x).abs() + (other.place.y - place.y).abs() < 4_000
    })

    if crowd > 1 or 140 <= energy <= 460 { continue }

    hue = hue_at(tab, F64(place.x) / 1000.0 + 0.3, F64(place.y) / 1000.0 + 0.3)
    expect hue == (if energy < 140 { :blue } else { :orange })
    checked += 1
  }

  expect checked > 20
}

test "the rooms start alike, and then the left glows blue and the right red" {
  set_time_limit(180s)
  tab = open_with_gpu()
  expect (warmth(tab, 180.0) - warmth(tab, 580.0)).abs() < 10
  play(tab, 40s)
  expect warmth(tab, 180.0) < -30 and warmth(tab, 580.0) > 30
}

// How much redder than blue a column of a room is. The median leaves out passing molecules.
fn warmth(tab: BrowserTab, column: F64) -> Int {
  colors = List.filled_by(9, row => tab.color_at(css("canvas"), column, 220.0 + F64(row) * 20.0))
  colors.map(color => color.r - color.b).sorted()[4]
}

test "a browser with no GPU is told so" {
  tab = open_tab("/")
  expect tab.is_visible("The picture needs WebGPU, which this browser doesn't offer.")
}
