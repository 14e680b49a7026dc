type Kelvin = Int where 0 <= it <= 42_000

fn recording(temperatures: [(Kelvin?, Kelvin?)]) -> Recorder {
  Recorder { samples: temperatures.map(((left, right)) => Sample { left, right, weight: 0 }) }
}

fn figures_of(recorder: Recorder) -> List<Int> { recorder.figures().map(figure => figure.kelvin) }

// The point is on the paper, and the figures beside it give this temperature to within a 1,000th of
// the scale. An empty room has no point.
fn reads_as(recorder: Recorder, drawn: Vec2?, temperature: Kelvin?) -> Bool {
  kelvin = temperature else return drawn is none
  point = drawn else return false
  [bottom, _, _, top] = recorder.figures() else return false
  span = F32(top.kelvin - bottom.kelvin)
  reading = F32(bottom.kelvin) + span * (point.y - bottom.at.y) / (top.at.y - bottom.at.y)
  -50 <= point.y <= -30 and (reading - F32(kelvin)).abs() < span / 1000
}

test "rooms at 140 K and 490 K are drawn inside the chart, where its figures put them" {
  recorder = recording([(298, 298), (140, 490)])
  expect figures_of(recorder) == [0, 200, 400, 600]
  expect reads_as(recorder, recorder.trace(:left)[1], 140)
  expect reads_as(recorder, recorder.trace(:right)[1], 490)
}

test "both traces always fit, and agree with the figures" (temperatures: [(Kelvin?, Kelvin?); 3]) {
  recorder = recording(temperatures)
  for second, (left, right) in temperatures {
    expect reads_as(recorder, recorder.trace(:left)[second], left)
    expect reads_as(recorder, recorder.trace(:right)[second], right)
  }
}

test "the scale is only wide for as long as the paper shows a temperature that needs it" {
  var recorder = recording([(150, 450)])
  expect figures_of(recorder) == [150, 250, 350, 450]

  recorder = recording([(298, 901)])
  lab = Lab(1)
  for _ in 0..150 { recorder.add(lab) }
  expect figures_of(recorder) == [0, 400, 800, 1_200]
  recorder.add(lab)
  expect figures_of(recorder) == [150, 250, 350, 450]
}
