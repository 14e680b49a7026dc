// All that it takes to play a run again, if nobody had a hand in it.
import fields { Fields }
import json { Json }
import ./engine { Throttle }
import ./keeper { Policy }
import ./lab { Controls }
import ./ledger { FlaskKelvin, usual_flask_kelvin }

// A gas's number is the seed that scatters its molecules.
pub const lowest_gas = 1
pub const highest_gas = 9_999
pub type GasNumber = Int where lowest_gas <= it <= highest_gas

// Every visit opens on the same run, until the student changes something.
pub const first_gas: GasNumber = 7

// The part of a setup that a student compares from one gas to another.
pub data Settings {
  flask_kelvin: FlaskKelvin,
  slow_below: Int,
  fast_above: Int,
  throttle: Throttle,
} where slow_below <= fast_above

pub Settings is Fields
pub Settings is Json

pub data Setup { gas: GasNumber, settings: Settings }
pub Setup is Fields
pub Setup is Json

pub const usual_settings = Settings.of(usual_flask_kelvin, Controls {})

pub fn Settings.of(flask_kelvin: FlaskKelvin, controls: Controls) -> Settings {
  require controls.policy.slow_below <= controls.policy.fast_above

  Settings {
    flask_kelvin,
    slow_below: controls.policy.slow_below,
    fast_above: controls.policy.fast_above,
    throttle: controls.throttle,
  }
}

// The same gas and flask, with the speeds and the throttle of these controls.
pub fn Setup.revised(self, controls: Controls) -> Setup {
  Setup { gas: @gas, settings: Settings.of(@settings.flask_kelvin, controls) }
}

// The controls that play these settings and leave no mark.
pub fn Settings.controls(self) -> Controls {
  Controls {
    operator: :keeper,
    policy: Policy { slow_below: @slow_below, fast_above: @fast_above, clears_when_full: true },
    throttle: @throttle,
    lure: none,
  }
}

pub fn gas_after(gas: GasNumber) -> GasNumber {
  claim result == (if gas == 9_999 { 1 } else { gas + 1 })

  if gas == highest_gas { lowest_gas } else { gas + 1 }
}
