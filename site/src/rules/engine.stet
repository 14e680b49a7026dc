// The heat engine. At each stroke, its piston takes heat from a molecule in the hotter room, turns
// Carnot's share of that into work, and gives the rest to a molecule in the colder room.
import ./airlock { Side }
import ./gas { Census, Gas }
import ./heat { count_in, heat_follows_pair, heat_in }
import ./ledger { Ledger, MoleculeId, full_lift }
import ./vessel { Zone }

// The engine touches each room by a copper plate, this far down its inner wall.
pub const plate_y = 14_000

// The crank turns this many notches for each stroke, and makes two strokes in a turn.
pub const notches_per_stroke = 100_000

// Rooms this small differ by chance, so the engine waits until they differ by this share of the
// hotter one's temperature.
pub const least_gap_percent = 15

pub type Throttle = Int where 0 <= it <= 100

// The giver lost `heat`. The weight gained `work` of that, and the taker the rest.
pub data Stroke { giver: MoleculeId, taker: MoleculeId, heat: Size, work: Size }

// `crank` counts all the notches that it has turned.
pub type Engine { pub readonly crank: Int = 0 }

pub fn Engine.new() -> Engine { Engine {} }

// Runs for a tick. It works whichever room is the hot one, and goes faster the more they differ.
pub fn Engine.turn(edit self, gas: Gas, edit ledger: Ledger, throttle: Throttle) -> Stroke? {
  // No work comes from two rooms at nearly one temperature.
  spec kelvins = (gas.kelvin(:left, old ledger), gas.kelvin(:right, old ledger))
  claim if not is_wide_gap(kelvins.0, kelvins.1) { identical(ledger, old ledger) }

  claim ledger.weight >= old ledger.weight and ledger.waste == old ledger.waste

  // It moves no energy but what its stroke reports.
  spec zones = gas.zones()
  claim ledger.weight == old ledger.weight + (result?.work else 0)
  claim every id, energy in old ledger.molecules { energy_before(result, id, ledger) == energy }
  claim every zone: Zone {
    heat_before(result, zone, zones, ledger) == heat_in(zone, zones, old ledger)
  }

  claim if result is some(stroke) { obeys_carnot(stroke, zones, ledger) }
  claim has_turned(old self, self, result, throttle, kelvins.0, kelvins.1)

  (left, right) = (try gas.kelvin(:left, ledger), try gas.kelvin(:right, ledger))
  (hot, cold) = (max(left, right), min(left, right))
  if cold <= 0 or efficiency_percent(hot, cold) < least_gap_percent { return none }

  strokes_before = @crank / notches_per_stroke
  @crank += crank_speed(hot, cold, throttle)
  if @crank / notches_per_stroke == strokes_before { return none }

  hot_room = if left > right { Side.left } else { Side.right }
  giver = try nearest_to_plate(gas, hot_room)
  taker = try nearest_to_plate(gas, hot_room.opposite())

  // Rounded temperatures would let a stroke beat Carnot's limit. These are in their exact ratio.
  (source, sink) = (gas.census(hot_room, ledger), gas.census(hot_room.opposite(), ledger))
  proof hotter_when_rounded_is_hotter(source, sink)
  stroke =
    move_heat(giver, taker, edit ledger, source.energy * sink.count, sink.energy * source.count)
  proof heat_follows_stroke(stroke, zones, old ledger, ledger)

  // The censuses are of the rooms as the stroke found them.
  prove heat_before(stroke, :room(hot_room), zones, ledger) == source.energy
    and heat_before(stroke, :room(hot_room.opposite()), zones, ledger) == sink.energy
  stroke
}

// Neither room is empty. The colder is above 0 K, and at least 15% below the hotter.
pub spec fn is_wide_gap(left: Int?, right: Int?) -> Bool {
  left is some(one) and right is some(other) and 0 < 100 * min(one, other) <= 85 * max(one, other)
}

// With its throttle shut, or without a wide gap, the engine stands still. Otherwise it either makes
// a stroke or gets nearer to its next one.
pub spec fn has_turned(
  before: Engine,
  after: Engine,
  latest: Stroke?,
  throttle: Throttle,
  left: Int?,
  right: Int?,
) -> Bool {
  if throttle == 0 or not is_wide_gap(left, right) {
    return latest is none and after.crank == before.crank
  }

  if latest is not none { return true }

  after.crank > before.crank
    and after.crank / notches_per_stroke == before.crank / notches_per_stroke
}

// What a molecule had before the stroke, if there was one, that left the ledger as it is.
pub spec fn energy_before(latest: Stroke?, id: MoleculeId, ledger: Ledger) -> Int {
  stroke = latest else return ledger.molecules[id]
  lost = if id == stroke.giver { stroke.heat } else { 0 }
  gained = if id == stroke.taker { stroke.heat - stroke.work } else { 0 }
  ledger.molecules[id] + lost - gained
}

// The same for a whole zone.
pub spec fn heat_before(latest: Stroke?, zone: Zone, zones: [Zone], ledger: Ledger) -> Int {
  stroke = latest else return heat_in(zone, zones, ledger)
  lost = if zones.get(stroke.giver) == zone { stroke.heat } else { 0 }
  gained = if zones.get(stroke.taker) == zone { stroke.heat - stroke.work } else { 0 }
  heat_in(zone, zones, ledger) + lost - gained
}

// The heat went from the hotter room to the colder. The work is at most Carnot's share of it, and
// within a unit of that unless the weight reached the bell.
pub spec fn obeys_carnot(stroke: Stroke, zones: [Zone], ledger: Ledger) -> Bool {
  some(:room(hot_room)) = zones.get(stroke.giver) else return false
  (source, sink) = (Zone.room(hot_room), Zone.room(hot_room.opposite()))

  // These are the rooms' mean energies, each multiplied by both counts so that nothing is rounded.
  hot = heat_before(stroke, source, zones, ledger) * count_in(sink, zones)
  cold = heat_before(stroke, sink, zones, ledger) * count_in(source, zones)

  zones.get(stroke.taker) == sink
    and 0 < cold < hot
    and stroke.work * hot <= stroke.heat * (hot - cold)
    and (stroke.heat * (hot - cold) < (stroke.work + 1) * hot or ledger.weight == full_lift)
}

proof fn heat_follows_stroke(stroke: Stroke, zones: [Zone], before: Ledger, after: Ledger) {
  require every id, energy in before.molecules { energy_before(stroke, id, after) == energy }
  claim every zone: Zone {
    heat_before(stroke, zone, zones, after) == heat_in(zone, zones, before)
  } by {
    heat_follows_pair(zone, zones, before, after, stroke.giver, stroke.taker)
  }
}

proof fn hotter_when_rounded_is_hotter(source: Census, sink: Census) {
  require source.count > 0 and sink.count > 0
  require sink.energy / sink.count < source.energy / source.count
  claim sink.energy * source.count < source.energy * sink.count

  // The source's rounded temperature lies between the two exact ones.
  between = source.energy / source.count
  prove sink.energy < between * sink.count and between * source.count <= source.energy
}

fn nearest_to_plate(gas: Gas, room: Side) -> MoleculeId? {
  claim if result is some(id) { gas.zones()[id] == :room(room) }
  claim (result is none) == (count_in(:room(room), gas.zones()) == 0)

  gas.inside(room).min_by(id => {
    place = gas.molecules[id].place
    (place.x.abs() - vessel.near_wall_x).abs() + (place.y - plate_y).abs()
  })
}

// The engine barely moves on a small difference, which leaves the keeper time to build a large one.
fn crank_speed(hot: Int, cold: Int, throttle: Throttle) -> Int {
  throttle * (100 + efficiency_percent(hot, cold).pow(2)) / 60
}

// The share of the heat that an engine between these two temperatures can turn into work.
pub fn efficiency_percent(one: Int, other: Int) -> Int {
  100 * (one - other).abs() / max(max(one, other), 1)
}

// The giver loses a third of its energy. Only the ratio of the temperatures matters, so they may be
// in any unit.
fn move_heat(
  giver: MoleculeId,
  taker: MoleculeId,
  edit ledger: Ledger,
  hot: Int,
  cold: Int,
) -> Stroke {
  proved require 0 <= cold < hot
  spec taken = old ledger.molecules[giver] / 3
  claim ledger.weight == min(old ledger.weight + taken * (hot - cold) / hot, full_lift)
  claim ledger.waste == old ledger.waste
  claim if giver != taker {
    ledger.molecules[giver] == old ledger.molecules[giver] - taken
  }

  // The engine never beats Carnot's limit.
  claim 0 <= (ledger.weight - old ledger.weight) * hot <= taken * (hot - cold)

  heat = ledger.molecules[giver] / 3
  work = min(heat * (hot - cold) / hot, full_lift - ledger.weight)
  ledger.lift(giver, work)
  ledger.transfer(giver, taker, heat - work)
  Stroke { giver, taker, heat, work }
}
