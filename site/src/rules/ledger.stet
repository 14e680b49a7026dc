// All the energy in the world, in whole units. No other module keeps any, and none can write these
// accounts, so energy only moves by the methods here.
//
// A unit is Boltzmann's constant times one kelvin. In two dimensions, that makes the mean energy of
// a room's molecules the same number as its temperature.

pub const molecule_count = 140
pub const starting_kelvin = 298
pub const total_energy = 42_000

// The weight starts a little off the ground, or the keeper could fill its memory before it had
// earned enough to clear it.
pub const starting_lift = 280

// The weight holds this much when it touches the bell, and can go no higher.
pub const full_lift = 3_000

// Waste heat goes into a flask that usually starts very cold, and warms as it fills.
pub const coldest_flask = 2
pub const warmest_flask = 300
pub type FlaskKelvin = Int where coldest_flask <= it <= warmest_flask
pub const usual_flask_kelvin = 2
const waste_per_kelvin = 250
pub const full_flask = 3_000

pub type MoleculeId = Int where 0 <= it < molecule_count

pub type Ledger {
  pub readonly molecules: List<Size>,
  pub readonly weight: Size = starting_lift,
  pub readonly waste: Size = 0,
  pub readonly empty_flask_kelvin: FlaskKelvin,
} where molecules.size == molecule_count
  claim @molecules.sum() + @weight + @waste == total_energy
  claim @weight <= full_lift

pub fn Ledger.new(flask_kelvin: FlaskKelvin = usual_flask_kelvin) -> Ledger {
  Ledger {
    molecules: List.filled(molecule_count, starting_kelvin),
    empty_flask_kelvin: flask_kelvin,
  }
}

// Moves energy from one molecule to another, or as much of it as the giver has.
pub fn Ledger.transfer(edit self, giver: MoleculeId, taker: MoleculeId, amount: Size) {
  spec given = if giver == taker { 0 } else { min(amount, old @molecules[giver]) }
  claim @molecules[giver] == old @molecules[giver] - given
  claim @molecules[taker] == old @molecules[taker] + given
  claim @weight == old @weight and @waste == old @waste

  moved = min(amount, @molecules[giver])
  @molecules[giver] -= moved
  @molecules[taker] += moved
}

// Raises the weight with a molecule's energy, until that runs out or the weight is at the top.
pub fn Ledger.lift(edit self, giver: MoleculeId, work: Size) {
  claim @weight == min(old @weight + min(work, old @molecules[giver]), full_lift)
  claim @molecules[giver] + @weight == old @molecules[giver] + old @weight
  claim @waste == old @waste

  moved = min(min(work, @molecules[giver]), full_lift - @weight)
  @molecules[giver] -= moved
  @weight += moved
}

pub fn Ledger.flask_kelvin(self) -> Int { @empty_flask_kelvin + @waste / waste_per_kelvin }

// What it costs to clear one slot of memory. This is Landauer's limit, kT ln 2, at the temperature
// of the flask that takes the heat, rounded up.
pub fn Ledger.clearing_price(self) -> Size {
  // Forgetting is never free.
  claim result >= 1

  // However warm the flask gets, six digits of ln 2 give the price that all of them would.
  spec kelvin = @empty_flask_kelvin + @waste / 250
  claim (result - 1) * 1_000_000 < kelvin * 693_147 and kelvin * 693_148 <= result * 1_000_000

  proof six_digits_are_enough(kelvin)
  (@flask_kelvin() * 693_147).ceil_div(1_000_000)
}

// The warmest flask would reach 468 K if it took all the energy that there is.
proof fn six_digits_are_enough(kelvin: Int) {
  require 2 <= kelvin <= 468
  claim kelvin * 693_148 <= (kelvin * 693_147).ceil_div(1_000_000) * 1_000_000
}

pub fn Ledger.can_pay_for_clearing(self) -> Bool { @weight >= @clearing_price() }

// Lowers the weight to pay for clearing one slot. Returns false if the weight can't afford that.
pub fn Ledger.pay_for_clearing(edit self) -> Bool {
  spec price = old @clearing_price()
  claim result == (old @weight >= price)
  claim if result {
    @weight == old @weight - price and @waste == old @waste + price
  }

  claim if not result { identical(self, old self) }

  if not @can_pay_for_clearing() { return false }
  cost = @clearing_price()
  @weight -= cost
  @waste += cost
  true
}
