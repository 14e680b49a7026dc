// The gas and the flask that the next run will have.
import ./desk
import ./rules/ledger { FlaskKelvin, coldest_flask, usual_flask_kelvin, warmest_flask }
import ./rules/setup { GasNumber, Settings, Setup, first_gas, gas_after, highest_gas, lowest_gas }

pub var gas = gas_after(first_gas)
var flask_kelvin: FlaskKelvin = usual_flask_kelvin
pub live settings = Settings.of(@flask_kelvin, desk.controls)

// Why the latest thing that she typed was refused, if it has just been.
var refusal = ""

// Call this as a run starts.
pub fn follow(started: Setup) {
  @gas = gas_after(started.gas)
  @flask_kelvin = started.settings.flask_kelvin
}

table Choice | low: Int      | high: Int     | rule: Str {
  gas        | lowest_gas    | highest_gas   | "gases are whole numbers"
  flask      | coldest_flask | warmest_flask | "flasks start at whole kelvins"
}

fn choose_or_refuse(choice: Choice, typed: Str) {
  if read_whole_number(typed) is some(number) and choice.low <= number <= choice.high {
    match choice {
      :gas => @gas = number
      :flask => @flask_kelvin = number
    }
  } else {
    refuse("{choice.rule}, {choice.low.with_commas()} to {choice.high.with_commas()}")
  }
}

// A comma may only set off the thousands, since "7,5" could mean seven and a half.
fn read_whole_number(typed: Str) -> Int? {
  text = typed.trim()
  number = try text.replace(",", "").to_int()
  if text.has(',') and text != number.with_commas() { none } else { number }
}

expect ["7", " 9999 ", "9,999"].filter_map(read_whole_number) == [7, 9_999, 9_999]
expect ["", "7.5", "7,5", "1e3", "7 K", "99999999999999999999"].filter_map(read_whole_number) == []

action refuse(reason: Text) {
  restart if running

  @refusal = "Refused: {reason}."
  await sleep(10s)
  @refusal = ""
}

pub view NextRun() {
  var typed_gas: Text? = none
  var typed_flask: Text? = none

  <div class="next-run" on.input={@refusal = ""}>
    <NumberField
      label="Next gas"
      chosen={@gas}
      typed={edit @typed_gas}
      on.enter={choose_or_refuse(:gas, value)}
    />
    <NumberField
      label="Next flask (K)"
      chosen={@flask_kelvin}
      typed={edit @typed_flask}
      on.enter={choose_or_refuse(:flask, value)}
    />
    <p class="note">
      if @typed_gas is not none or @typed_flask is not none { "Press Enter to choose it." }
      <span class="refusal" role="alert">{@refusal}</span>
    </p>
  </div>
}

// It waits for Enter or for her to leave it, or 10000 would choose gas 1000 on its way. `on.change`
// wouldn't do, since a browser doesn't send that if she types what the field held before.
view NumberField(label: Str, chosen: Int, edit typed: Text?, on.enter: Text) {
  fn enter() {
    if @typed.take() is some(text) { on.enter(text) }
  }

  <label>
    {label}
    <input
      inputmode="numeric"
      value={@typed else "{chosen}"}
      on.input={@typed = value}
      on.keydown={if event.key == "Enter" { enter() }}
      on.blur={enter()}
    />
  </label>
}
