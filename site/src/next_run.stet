// The gas and the flask that the next run will have.
import ./desk
import ./rules/ledger { FlaskKelvin, usual_flask_kelvin }
import ./rules/setup { GasNumber, Settings, Setup, first_gas, gas_after, read_whole_number }

pub var gas = gas_after(first_gas)
var flask_kelvin: FlaskKelvin = usual_flask_kelvin
pub live settings = Settings.of(@flask_kelvin, desk.controls)

// Why the latest thing that she typed was refused, if it was.
var refusal = ""

// Call this as a run starts.
pub fn follow(started: Setup) {
  @gas = gas_after(started.gas)
  @flask_kelvin = started.settings.flask_kelvin
}

fn choose_gas(typed: Str) {
  if read_whole_number(typed) is some(number) and GasNumber.of(number) is some(chosen) {
    @gas = chosen
  } else {
    @refusal = "Refused: gases are whole numbers, 1 to 9,999."
  }
}

fn choose_flask(typed: Str) {
  if read_whole_number(typed) is some(number) and FlaskKelvin.of(number) is some(chosen) {
    @flask_kelvin = chosen
  } else {
    @refusal = "Refused: flasks start at whole kelvins, 2 to 300."
  }
}

// The fields wait for Enter or for her to leave them, or 10000 would choose gas 1000 on its way.
pub view NextRun() {
  var is_typing = false

  <div
    class="next-run"
    on.input={(@refusal, @is_typing) = ("", true)}
    on.keydown.enter={@is_typing = false}
    on.focusout={@is_typing = false}
  >
    <label>
      "Next gas"
      <input inputmode="numeric" value="{@gas}" on.change={choose_gas(value)}/>
    </label>
    <label>
      "Next flask (K)"
      <input inputmode="numeric" value="{@flask_kelvin}" on.change={choose_flask(value)}/>
    </label>
    <p class="note">
      if @is_typing and @refusal.is_empty() { "Press Enter to choose it." }
      <span class="refusal" role="alert">{@refusal}</span>
    </p>
  </div>
}
