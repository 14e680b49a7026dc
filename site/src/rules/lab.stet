// One run of the experiment: all the parts of the apparatus, and the order that they move in.
import ./airlock { Airlock, Side, has_slid }
import ./engine { Engine, Stroke, Throttle, energy_before, heat_before, obeys_carnot }
import ./gas { Gas, Vector, respects_doors }
import ./heat { count_in, heat_ignores_outsiders, heat_in }
import ./keeper { Keeper, Policy, aged, has_admitted, is_due, is_next_door, still_applies }
import ./laws
import ./ledger { FlaskKelvin, Ledger, full_flask, full_lift, usual_flask_kelvin }
import ./vessel { Zone }

pub const ticks_per_second = 60

// The molecules all start at one speed, and this is long enough for collisions to spread them out.
const settling_ticks = 120

// A run is lost once its memory has been jammed for this long without a break.
pub const grace_seconds = 30
const grace_ticks = grace_seconds * ticks_per_second

// Who works the doors. The student can hold one of them open.
pub type Operator = keeper | student(holding: Side?)

pub data Controls {
  operator: Operator = :keeper,
  policy: Policy = Policy {},
  throttle: Throttle = 50,
  lure: Vector? = none,
}

// A run is a race between the weight and the waste, unless its memory jams first.
pub type Outcome = rang_the_bell | filled_the_flask | went_bankrupt

// `stroke` is the one that the engine made in the latest tick, and `ticks` stops when the run ends.
// `jammed_ticks` is how many of those have passed since the memory jammed, or 0 if it isn't jammed.
pub type Lab {
  pub readonly ledger: Ledger,
  pub readonly gas: Gas,
  pub readonly airlock: Airlock,
  pub readonly keeper: Keeper,
  pub readonly engine: Engine,
  pub readonly stroke: Stroke? = none,
  pub readonly ticks: Int = 0,
  pub readonly jammed_ticks: Size = 0,
}
  // Nobody is bankrupt, or on the way there, who has a free slot or can pay for one.
  claim if @jammed_ticks > 0 {
    @keeper.memory.is_jammed(@ledger) and @ledger.waste < full_flask
  }
  claim @jammed_ticks <= grace_ticks
  // Every slot that has been cleared in this run has left some heat in the flask.
  claim @ledger.waste >= @keeper.memory.cleared
  // The bell never rings once the flask is full.
  claim @ledger.weight < full_lift or @ledger.waste < full_flask
  // A current reading is always of a molecule that's still in the passage.
  claim every slot in @keeper.memory.slots {
    if slot is :reading(reading) and reading.is_current { still_applies(reading, @gas) }
  }

pub fn Lab.new(seed: Int, flask_kelvin: FlaskKelvin = usual_flask_kelvin) -> Lab {
  claim result.ledger.empty_flask_kelvin == flask_kelvin and result.ledger.waste == 0
  claim result.ticks == 0 and result.outcome() is none

  var gas = Gas(seed), ledger = Ledger(flask_kelvin: flask_kelvin)
  for _ in 0..settling_ticks {
    gas.drift(ledger, Airlock())
    gas.collide(edit ledger)
  }

  Lab.of(gas, ledger)
}

// A lab whose doors are shut, whose memory is empty, and whose clock hasn't started.
pub fn Lab.of(take gas: Gas, take ledger: Ledger) -> Lab {
  require ledger.waste == 0

  Lab { ledger, gas, airlock: Airlock(), keeper: Keeper(), engine: Engine() }
}

pub fn Lab.outcome(self) -> Outcome? {
  claim (result == Outcome.rang_the_bell) == (@ledger.weight >= 3_000)
  claim (result == Outcome.filled_the_flask) == (@ledger.waste >= 3_000)
  claim (result == Outcome.went_bankrupt) == (@jammed_ticks == 30 * 60)

  if @ledger.weight == full_lift { return :rang_the_bell }
  if @ledger.waste >= full_flask { return :filled_the_flask }
  if @jammed_ticks == grace_ticks { :went_bankrupt } else { none }
}

// While the memory is jammed, this is how long the run has left, rounded up.
pub fn Lab.seconds_left(self) -> Int? {
  claim (result is not none) == @keeper.memory.is_jammed(@ledger)
  claim if result is some(seconds) { (seconds - 1) * 60 < 30 * 60 - @jammed_ticks <= seconds * 60 }

  if not @keeper.memory.is_jammed(@ledger) { return none }
  grace_seconds - @jammed_ticks / ticks_per_second
}

pub fn Lab.kelvin(self, room: Side) -> Size? {
  spec count = count_in(:room(room), @gas.zones())
  claim (result is none) == (count == 0)
  claim if result is some(kelvin) {
    kelvin == heat_in(:room(room), @gas.zones(), @ledger) / count
  }

  @gas.kelvin(room, @ledger)
}

pub fn Lab.tick(edit self, controls: Controls) {
  // While the keeper is on duty, a door only opens for a molecule that it has measured, and only if
  // it's the next door on that molecule's way.
  claim every door: Side {
    if controls.operator == :keeper and @airlock.opening(door) > (old @airlock).opening(door) {
      @keeper.call(@gas) is some(call)
        and call.door == door
        and has_admitted(@keeper.memory, call.molecule)
        and is_next_door(door, @gas.molecules[call.molecule])
    }
  }

  // Nor does a shut door open by hand without a measurement.
  claim laws.measures_each_opening_by_hand(old self, self, controls)

  // The doors obey whoever is working them, and nobody else.
  claim every door: Side {
    has_slid(door, old @airlock, @airlock, match controls.operator {
      :keeper => is_due(door, @keeper.memory, @gas)
      :student(holding) => holding == door and not laws.is_locked(door, old self)
    })
  }

  claim respects_doors(old @gas, @gas, old @airlock)

  // No molecule gets from one room to the other without stopping in the chamber.
  claim every id, molecule in old @gas.molecules {
    if molecule.place.zone() is :room(side) {
      @gas.molecules[id].place.zone() != :room(side.opposite())
    }
  }

  claim laws.keeps_heat_behind_shut_doors(old self, self)
  claim if @stroke is some(stroke) { obeys_carnot(stroke, @gas.zones(), @ledger) }
  claim laws.remembers_truly(old self, self, controls, aged(old @keeper.memory.slots, @gas))
  claim laws.clears_when_told(old self, self, controls)
  claim laws.pays_its_way(old self, self)
  claim laws.runs_the_engine(old self, self, controls)
  claim laws.lifts_only_across_a_wide_gap(old self, self)
  claim laws.times_the_jam(old self, self)

  // Once a run is over, its result stands.
  claim if (old self).outcome() is not none {
    @outcome() == (old self).outcome()
      and @ledger.weight == old @ledger.weight
      and @ledger.waste == old @ledger.waste
      and @keeper.memory.measured == old @keeper.memory.measured
  }

  claim @ledger.empty_flask_kelvin == old @ledger.empty_flask_kelvin

  // This is settled first, since the slot that her door fills may be the last.
  held = @door_held(controls.operator)
  @move_molecules(controls.lure)
  @stroke = none
  if @outcome() is none { @work(controls) }
  @airlock.slide_toward(match controls.operator {
    :keeper => @keeper.call(@gas)?.door
    :student(_) => held
  })
}

// The door that the student holds, unless it's shut and has to wait for a slot.
fn Lab.door_held(self, operator: Operator) -> Side? {
  :student(some(door)) = operator else return none
  needs_slot = @airlock.opening(door) == 0 and @outcome() is none
  if needs_slot and not @keeper.can_fill_slot() { none } else { door }
}

// The two stages of a tick repeat their shares of its claims, which keeps its proof quick.
fn Lab.move_molecules(edit self, lure: Vector?) {
  claim respects_doors(old @gas, @gas, @airlock)
  claim every side: Side {
    if @airlock.opening(side) == 0 {
      heat_in(:room(side), @gas.zones(), @ledger)
        == heat_in(:room(side), (old @gas).zones(), old @ledger)
    }
  }

  claim @keeper.memory.slots == aged(old @keeper.memory.slots, @gas)

  if lure is some(point) { @gas.lure(point) }
  @gas.drift(@ledger, @airlock)
  proof heat_ignores_outsiders(:room(:left), @gas.zones(), (old @gas).zones(), @ledger)
  proof heat_ignores_outsiders(:room(:right), @gas.zones(), (old @gas).zones(), @ledger)
  @gas.collide(edit @ledger)
  @keeper.expire_readings(@gas)
}

fn Lab.work(edit self, controls: Controls) {
  proved require @outcome() is none and @stroke is none
  claim if @stroke is some(stroke) { obeys_carnot(stroke, @gas.zones(), @ledger) }
  claim every zone: Zone {
    heat_before(@stroke, zone, @gas.zones(), @ledger) == heat_in(zone, @gas.zones(), old @ledger)
  }

  claim every id, energy in old @ledger.molecules { energy_before(@stroke, id, @ledger) == energy }
  claim laws.remembers_truly(old self, self, controls, old @keeper.memory.slots)
  claim laws.clears_when_told(old self, self, controls) and laws.pays_its_way(old self, self)
  claim laws.runs_the_engine(old self, self, controls) and laws.times_the_jam(old self, self)

  was_jammed = @keeper.memory.is_jammed(@ledger)
  @ticks += 1
  match controls.operator {
    :keeper => @keeper.watch(@gas, @ledger, controls.policy)
    :student(holding) => if holding is not none and @airlock.is_shut() { @keeper.note_opening() }
  }

  if controls.policy.clears_when_full and @keeper.memory.is_full() { @keeper.start_clearing() }
  @keeper.go_on_clearing(edit @ledger)

  // That clearing may have filled the flask, and then it's too late to ring the bell.
  if @outcome() is none {
    @stroke = @engine.turn(@gas, edit @ledger, controls.throttle)
  }

  @jammed_ticks = if was_jammed and @keeper.memory.is_jammed(@ledger) {
    @jammed_ticks + 1
  } else {
    0
  }
}

pub fn Lab.can_clear_memory(self) -> Bool {
  @ledger.can_pay_for_clearing() and @outcome() is none and not @keeper.memory.slots.is_empty()
}

// Asks for clearing, which the ticks that follow carry out.
pub fn Lab.clear_memory(edit self) {
  // The keeper can't measure while it clears, so a request that can't be met changes nothing.
  spec is_pointless = old @keeper.memory.slots.is_empty()
    or old @ledger.weight < old @ledger.clearing_price()
    or (old self).outcome() is not none
  claim if is_pointless { identical(self, old self) } else { @keeper.is_clearing() }

  claim identical(self, Lab { ..old self, keeper: @keeper })
  claim identical(@keeper.memory, old @keeper.memory)

  if @can_clear_memory() { @keeper.start_clearing() }
}
