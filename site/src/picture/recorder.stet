// A pen recorder on the wall, which traces both temperatures and the height of the weight.
import shading { Rgb, Vec2, srgb, vec2 }
import ../rules/airlock { Side }
import ../rules/lab { Lab }
import ../rules/ledger { full_lift }
import ./colors { brass, ink, paper }
import ./drawing { Drawing }
import ./forms { disc, rod, slab }

pub const center = vec2(-48, -40)

// The pens leave a margin on the left of the paper, for the scale's figures.
const plot_center = center + vec2(4, 0)
const plot_half_size = vec2(15.5, 10)
const seconds_shown = 150
const blue_ink = srgb(0x1660b0)
const red_ink = srgb(0xc03410)
const gold_ink = srgb(0xd09a10)

// The rooms' temperatures, as their labels showed them, and the weight's energy.
data Sample { left: Size?, right: Size?, weight: Size }

fn Sample.of(lab: Lab) -> Sample {
  Sample { left: lab.kelvin(:left), right: lab.kelvin(:right), weight: lab.ledger.weight }
}

fn Sample.kelvin(self, room: Side) -> Size? {
  if room == :left { @left } else { @right }
}

// The temperatures at the bottom and the top of the paper.
data Scale { low: Int, high: Int }

const usual_scale = Scale { low: 150, high: 450 }

fn Scale.fitting(kelvins: [Size]) -> Scale {
  // No pen runs off the paper.
  claim every kelvin in kelvins { result.low <= kelvin <= result.high }

  if kelvins.all(kelvin => usual_scale.low <= kelvin <= usual_scale.high) { return usual_scale }

  // A multiple of 300 gives round figures.
  hottest = kelvins.max() else panic("some temperature is off the usual scale")
  Scale { low: 0, high: max(hottest, usual_scale.high).ceil_div(300) * 300 }
}

fn Scale.height(self, kelvin: Int) -> F32 { F32(kelvin - @low) / F32(@high - @low) }

// It keeps a sample for each second, and once the paper is full, it winds the oldest off.
pub type Recorder { samples: List<Sample> } where samples.size >= 1

pub fn Recorder.new(lab: Lab) -> Recorder { Recorder { samples: [Sample.of(lab)] } }

pub fn Recorder.add(edit self, lab: Lab) {
  if @samples.size > seconds_shown { _ = @samples.remove(0) }
  @samples.push(Sample.of(lab))
}

fn Recorder.scale(self) -> Scale {
  Scale.fitting(@samples.flat_map(sample => Side.all.filter_map(room => sample.kelvin(room))))
}

// One of the scale's figures, and the point that it's centered on.
pub data Figure { kelvin: Int, at: Vec2 }

// Every other line has a figure, from the bottom up.
pub fn Recorder.figures(self) -> List<Figure> {
  scale = @scale()
  List.filled_by(4, step => {
    kelvin = scale.low + (scale.high - scale.low) * step / 3
    Figure { kelvin, at: plotted(0, scale.height(kelvin)) - vec2(4.8, 0) }
  })
}

// Where a room's pen was at each second. It's off the paper while the room is empty.
fn Recorder.trace(self, room: Side) -> List<Vec2?> {
  scale = @scale()
  List.filled_by(@samples.size, second => {
    @samples[second].kelvin(room).map(kelvin => plotted(second, scale.height(kelvin)))
  })
}

pub fn Recorder.draw(self, edit art: Drawing) {
  draw_paper(edit art)
  for second, sample in @samples {
    top = plotted(second, F32(sample.weight) / F32(full_lift))
    art.paint(rod(plotted(second, 0), top, 0.2), gold_ink, 0.4)
  }

  now = @samples.size - 1
  art.metal(rod(plotted(now, 0) + vec2(0, 2), plotted(now, 1) - vec2(0, 2), 0.22), colors.iron)
  draw_trace(edit art, @trace(:left), blue_ink)
  draw_trace(edit art, @trace(:right), red_ink)
}

fn draw_paper(edit art: Drawing) {
  sheet = slab(center, vec2(22, 11.5))
  art.shadow(sheet)
  art.paint(sheet, paper * 0.7)
  for line in 0..=6 {
    art.paint(rod(plotted(0, F32(line) / 6), plotted(seconds_shown, F32(line) / 6), 0.06), ink, 0.3)
  }

  for second in 0..=seconds_shown by 30 {
    art.paint(rod(plotted(second, 0), plotted(second, 1), 0.06), ink, 0.3)
  }

  for x in [-sheet.half_size.x, sheet.half_size.x] {
    art.metal(rod(center + vec2(x, -12), center + vec2(x, 12), 1.1), brass)
  }
}

fn draw_trace(edit art: Drawing, points: [Vec2?], color: Rgb) {
  var pen: Vec2? = none
  for point in points {
    if point is some(to) { art.paint(rod(pen else to, to, 0.3), color) }
    pen = point
  }

  if pen is some(tip) { art.clay(disc(tip, 0.75), color) }
}

fn plotted(second: Int, height: F32) -> Vec2 {
  plot_center + plot_half_size * vec2(F32(second) / F32(seconds_shown) * 2 - 1, 1 - height * 2)
}
