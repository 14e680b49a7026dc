// The page's first run is always the same, so a twin of it can tell a test what should show.
import ../rules/accounts { Accounts }
import ../rules/lab { Controls, Lab }
import ../rules/setup { first_gas }

pub fn twin_after(ticks: Int, controls: Controls = Controls {}) -> Lab {
  var twin = Lab(first_gas)
  for _ in 0..ticks { twin.tick(controls) }
  twin
}

pub fn temperatures(lab: Lab) -> List<Text> {
  [lab.kelvin(:left), lab.kelvin(:right)].map(kelvin => "{kelvin else panic("a room is empty")} K")
}

pub fn heats(lab: Lab) -> List<Int> {
  accounts = Accounts.of(lab)
  [accounts.left_room, accounts.chamber, accounts.right_room]
}
