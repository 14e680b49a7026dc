// The molecules, as beads of light with short trails.
import shading { Vec2, fract, white }
import ../rules/gas { Gas, lure_reach, speed_of }
import ../rules/ledger { Ledger, MoleculeId }
import ./colors
import ./drawing { Drawing }
import ./forms { disc, rod }
import ./layout { molecule_radius }

const trail_links = 5
const ticks_per_link = 2

// Where every molecule was at each recent tick, with the latest first.
pub type Trails { ticks: List<List<Vec2>> }

pub fn Trails.new(gas: Gas) -> Trails {
  Trails { ticks: List.filled(trail_links * ticks_per_link + 2, points_of(gas)) }
}

fn points_of(gas: Gas) -> List<Vec2> {
  gas.molecules.map(molecule => layout.point_of(molecule.place))
}

pub fn Trails.follow(edit self, gas: Gas) {
  _ = @ticks.pop()
  @ticks.insert(0, points_of(gas))
}

// A frame falls between two ticks, and `progress` is how far it is from the earlier to the later.
pub fn Trails.point(self, id: MoleculeId, progress: F32, ticks_ago: Int = 0) -> Vec2 {
  @ticks[ticks_ago + 1][id].mix(@ticks[ticks_ago][id], progress)
}

pub fn draw(edit art: Drawing, trails: Trails, ledger: Ledger, progress: F32) {
  tints = ledger.molecules.map(energy => colors.of_speed(speed_of(energy)))
  for id, tint in tints {
    for link in 0..trail_links {
      strength = 1 - F32(link) / F32(trail_links)
      from = trails.point(id, progress, link * ticks_per_link)
      to = trails.point(id, progress, (link + 1) * ticks_per_link)
      art.paint(rod(from, to, molecule_radius * 0.7 * strength), tint, 0.22 * strength)
    }
  }

  for id, tint in tints {
    center = trails.point(id, progress)
    art.glow(disc(center, molecule_radius * 0.6), tint * 0.4, 2.8)
    art.paint(disc(center, molecule_radius), tint * 1.1)
    art.glow(disc(center - 0.2, 0.05), white * 0.7, 0.9)
  }
}

// Rings close in on the lure, from the edge of its reach.
pub fn draw_lure(edit art: Drawing, center: Vec2, seconds: F32) {
  art.glow(disc(center, 0.8), colors.student, 5)
  for ring in 0..3 {
    age = fract(seconds * 0.6 + F32(ring) / 3)
    radius = layout.units(lure_reach) * (1 - age)
    art.glow(disc(center, radius).outlined(0.04), colors.student * (0.05 + age * 0.3), 0.9)
  }
}
