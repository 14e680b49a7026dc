// The ten seconds in which she can still set up the run on show.
import test_tabs { TestColor, wait }
import ./looking { color_at, open_with_gpu, play }

with test_tabs

// The wall chart at its eighth second, if she makes the keeper fussy at this time.
fn chart_when_fussy_from(time: Duration) -> List<TestColor> {
  tab = open_with_gpu()
  play(tab, time)
  tab.type("Slow below", "100")
  tab.type("Fast above", "900")
  play(tab, 20s - time)
  column = List.filled_by(40, row => color_at(tab, -57.85, -44.0 + F64(row) * 0.2))
  tab.close()
  column
}

test "the wall chart shows the run with its last setup, however late she chose that" {
  set_time_limit(10m)
  early = chart_when_fussy_from(1s)
  expect chart_when_fussy_from(9s) == early and chart_when_fussy_from(11s) != early
}
