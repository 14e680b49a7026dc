// The gas and the flask that the next run will have.
import ./desk
import ./rules/ledger { FlaskKelvin, usual_flask_kelvin }
import ./rules/setup { GasNumber, Settings, Setup, first_gas, gas_after, read_whole_number }

pub var gas = gas_after(first_gas)
var flask_kelvin: FlaskKelvin = usual_flask_kelvin
pub live settings = Settings.of(@flask_kelvin, desk.controls)

// Why the latest thing that she typed was refused, if it has just been.
var refusal = ""

// Call this as a run starts.
pub fn follow(started: Setup) {
  @gas = gas_after(started.gas)
  @flask_kelvin = started.settings.flask_kelvin
}

fn choose_gas(typed: Str) {
  if read_whole_number(typed) is some(number) and GasNumber.of(number) is some(chosen) {
    @gas = chosen
  } else {
    refuse("gases are whole numbers, 1 to 9,999")
  }
}

fn choose_flask(typed: Str) {
  if read_whole_number(typed) is some(number) and FlaskKelvin.of(number) is some(chosen) {
    @flask_kelvin = chosen
  } else {
    refuse("flasks start at whole kelvins, 2 to 300")
  }
}

action refuse(reason: Text) {
  restart if running

  @refusal = "Refused: {reason}."
  await sleep(10s)
  @refusal = ""
}

pub view NextRun() {
  var typed_gas: Text? = none
  var typed_flask: Text? = none

  <div class="next-run" on.input={@refusal = ""}>
    <NumberField
      label="Next gas"
      chosen={@gas}
      typed={edit @typed_gas}
      on.enter={choose_gas(value)}
    />
    <NumberField
      label="Next flask (K)"
      chosen={@flask_kelvin}
      typed={edit @typed_flask}
      on.enter={choose_flask(value)}
    />
    <p class="note">
      if @typed_gas is not none or @typed_flask is not none { "Press Enter to choose it." }
      <span class="refusal" role="alert">{@refusal}</span>
    </p>
  </div>
}

// It waits for Enter or for her to leave it, or 10000 would choose gas 1000 on its way. `on.change`
// wouldn't do, since a browser doesn't send that if she types what the field held before.
view NumberField(label: Str, chosen: Int, edit typed: Text?, on.enter: Text) {
  fn enter() {
    if @typed.take() is some(text) { on.enter(text) }
  }

  <label>
    {label}
    <input
      inputmode="numeric"
      value={@typed else "{chosen}"}
      on.input={@typed = value}
      on.keydown={if event.key == "Enter" { enter() }}
      on.blur={enter()}
    />
  </label>
}
