// The student's controls, and how she has set them.
import widgets/range_slider { Range }
import ./rules/airlock { Side }
import ./rules/engine { Throttle }
import ./rules/gas { Vector }
import ./rules/keeper { Policy }
import ./rules/lab { Controls, Operator }
import ./rules/vessel
import ./swipe { SwipeGuard }

// `rate` is how many of the lab's seconds pass in a real one.
pub table Pace | label: Str | rate: F64 {
  paused       | "Pause"    | 0.0
  slow         | "Slow"     | 0.25
  normal       | "Normal"   | 1.0
  fast         | "Fast"     | 4.0
}

const usual = Controls {}

// The keyboard lights the lure in the middle of the airlock, and moves it in steps of grains.
const middle = Vector { x: 0.0, y: 0.0 }
const lure_step = 4_000

var operator: Operator = usual.operator

// The keeper takes a molecule to be slow below `low`, and fast above `high`.
var speeds = Range { low: usual.policy.slow_below, high: usual.policy.fast_above }

var clears_when_full = usual.policy.clears_when_full
var throttle: Throttle = usual.throttle
var lure: Vector? = none
pub var pace = Pace.normal
var pace_to_resume = Pace.normal

pub live controls = Controls {
  operator: @operator,
  policy: Policy {
    slow_below: @speeds.low,
    fast_above: @speeds.high,
    clears_when_full: @clears_when_full,
  },
  throttle: @throttle,
  lure: @lure,
}

pub fn set_controls(wanted: Controls) {
  @operator = wanted.operator
  @speeds = Range { low: wanted.policy.slow_below, high: wanted.policy.fast_above }
  @clears_when_full = wanted.policy.clears_when_full
  @throttle = wanted.throttle
  @lure = wanted.lure
}

pub fn hold_lure(point: Vector?) { @lure = point }

pub fn toggle_lure() {
  @lure = if @lure is none { middle } else { none }
}

// Moves the lure by whole steps, as far as the rooms' walls, and lights it if it's out.
pub fn move_lure(across: Int, down: Int) {
  from = @lure else middle
  corner = Vector { x: F64(vessel.far_wall_x), y: F64(vessel.room_half_height) }
  @lure = Vector {
    x: (from.x + F64(across * lure_step)).clamp(-corner.x, corner.x),
    y: (from.y + F64(down * lure_step)).clamp(-corner.y, corner.y),
  }
}

fn choose_pace(choice: Pace) {
  @pace = choice
  if choice != :paused { @pace_to_resume = choice }
}

pub fn toggle_pause() {
  choose_pace(if @pace == :paused { @pace_to_resume } else { :paused })
}

pub fn hand_over(to: Operator) { @operator = to }

// Touching a door takes over from the keeper.
pub fn toggle_door(door: Side) {
  @operator = if is_holding(door) { :student(none) } else { :student(door) }
}

fn is_holding(door: Side) -> Bool { @operator == :student(door) }

pub view Desk(can_clear: Bool, is_setup_open: Bool, on.clear) {
  <section>
    <div class="segmented" role="group" aria-label="Who works the doors">
      <button aria-pressed={@operator == :keeper} on.click={@operator = :keeper}>"Keeper"</button>
      <button aria-pressed={@operator != :keeper} on.click={@operator = :student(none)}>
        "By hand"
      </button>
    </div>
    if @operator == :keeper { <Orders/> } else { <Doors/> }
    <div class="row">
      <button class="small" disabled={not can_clear} on.click={on.clear()}>"Clear memory"</button>
      <label>
        <input type="checkbox" role="switch" checked={edit @clears_when_full}/>"Clear when full"
      </label>
    </div>
  </section>
  <section>
    <p class="setup-note" class.over={not is_setup_open}>
      "Your settings still count as this run’s setup."
    </p>
    <p class="setting">"Engine throttle " <b>"{@throttle}%"</b></p>
    <SwipeGuard setting={edit @throttle}>
      <input
        type="range"
        aria-label="Engine throttle"
        min="0"
        max="100"
        step="5"
        value={edit @throttle}
      />
    </SwipeGuard>
    <div class="segmented" role="group" aria-label="Pace">
      for choice in Pace.all {
        <button aria-pressed={@pace == choice} on.click={choose_pace(choice)}>
          {choice.label}
        </button>
      }
    </div>
  </section>
}

view Orders() {
  <div class="duty">
    <p class="setting">
      <span class="cold">"← under " <b>"{@speeds.low}"</b> " m/s"</span> " "
      <span class="hot">"over " <b>"{@speeds.high}"</b> " m/s →"</span>
    </p>
    <SwipeGuard setting={edit @speeds}>
      <range_slider.Slider
        aria-label="Speeds to admit"
        low_label="Slow below"
        high_label="Fast above"
        min={100}
        max={900}
        step={10}
        value={edit @speeds}
      />
    </SwipeGuard>
  </div>
}

view Doors() {
  <div class="duty row">
    <button aria-pressed={is_holding(:left)} on.click={toggle_door(:left)}>"Left door"</button>
    <button aria-pressed={is_holding(:right)} on.click={toggle_door(:right)}>"Right door"</button>
  </div>
}
