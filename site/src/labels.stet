// The words and figures that lie over the picture.
import shading { Vec2, vec2 }
import ./picture/flask
import ./picture/histogram
import ./picture/layout { stage }
import ./picture/recorder
import ./rules/airlock { Side }
import ./rules/memory
import ./session

pub view Labels() {
  live slots_used = session.run.lab.keeper.memory.slots.size

  <div class="labels">
    <Label at={vec2(0, -53.5)} class="memory">
      "Memory " <b>"{@slots_used} of {memory.capacity}"</b>
    </Label>
    <Label at={flask.mouth + vec2(22, 15)} class="flask">
      "Waste heat " <strong class="waste">{session.run.lab.ledger.waste.with_commas()}</strong>
      <small>" {session.run.lab.ledger.clearing_price()} to clear a slot"</small>
    </Label>
    <Label at={session.weight_center + vec2(0, 0.4)} class="weight">
      <b class="work">{session.run.lab.ledger.weight.with_commas()}</b>
    </Label>
    <Label at={recorder.center - vec2(0, 14)}>
      <small>
        <span class="cold">"Left"</span>
        " and "
        <span class="hot">"right"</span>
        " rooms, and the "
        <span class="work">"weight"</span>
      </small>
    </Label>
    for step, figure in session.chart_figures key step {
      <Label at={figure.at} class="kelvins">"{figure.kelvin} K"</Label>
    }
    <Label at={vec2(14, 56.4)}>
      <small>"Touch a door to work it yourself. Hold anywhere else to lure the molecules."</small>
    </Label>
    for room in Side.all { <RoomLabels room={room}/> }
  </div>
}

view RoomLabels(room: Side) {
  live count = session.run.lab.gas.inside(room).size

  <Label at={histogram.center(room) + vec2(11.2, -5)} class="room">
    <strong>
      if session.run.lab.kelvin(room) is some(kelvin) { "{kelvin} K" } else { "empty" }
    </strong>
    <small>" {@count.with_noun("molecule")}"</small>
  </Label>
  for (speed, words) in [(50, "slow"), (500, "500 m/s"), (955, "fast")] key speed {
    <Label at={histogram.axis_point(room, speed) + vec2(0, 1.7)}><small>{words}</small></Label>
  }
}

// It's centered on a point of the stage.
view Label(at: Vec2, children: view(), ...p) {
  live percent = (at - stage.top_left) / stage.size * 100

  <p style.left="{F64(@percent.x)}%" style.top="{F64(@percent.y)}%" ...>children()</p>
}
