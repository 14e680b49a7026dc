// Sparks fly wherever the ledger has just moved some energy, so that the eye can follow it.
import shading { Rgb, Vec2, saturate, smoothstep, vec2 }
import ./drawing { Drawing }
import ./forms { disc, rod }

const flight_ticks = 36
const tail_links = 6

// `arch` is how far it rises on its way.
data Spark { from: Vec2, to: Vec2, color: Rgb, arch: F32, age: Int = 0 }

pub type Sparks { flying: List<Spark> = [] }

pub fn Sparks.new() -> Sparks { Sparks {} }

pub fn Sparks.send(edit self, from: Vec2, to: Vec2, color: Rgb, arch: F32 = 0) {
  @flying.push(Spark { from, to, color, arch })
}

pub fn Sparks.tick(edit self) {
  for edit spark in @flying { spark.age += 1 }
  @flying.retain(spark => spark.age < flight_ticks * 3 / 2)
}

pub fn Sparks.draw(self, edit art: Drawing, progress: F32) {
  for spark in @flying {
    spark.draw(edit art, (F32(spark.age) + progress) / F32(flight_ticks))
  }
}

// It lands when `flown` is 1, and then leaves a ripple.
fn Spark.draw(self, edit art: Drawing, flown: F32) {
  for link in 0..tail_links {
    behind = flown - F32(link) * 0.04
    strength = (1 - F32(link) / F32(tail_links)) * smoothstep(1.15, 1, behind)
    art.glow(rod(@point(behind), @point(behind - 0.04), 0.2 * strength), @color * strength, 1.6)
  }

  ripple = saturate(flown * 2 - 2)
  if ripple > 0 {
    art.glow(disc(@to, 1 + ripple * 4).outlined(0.05), @color * (1 - ripple), 0.9)
  }
}

fn Spark.point(self, flown: F32) -> Vec2 {
  along = smoothstep(0, 1, flown)
  @from.mix(@to, along) - vec2(0, @arch * 4 * along * (1 - along))
}

test "a spark arches from its source to its goal, and then goes out" {
  var sparks = Sparks()
  sparks.send(vec2(0, 0), vec2(10, 0), shading.white, arch: 3)
  spark = copy sparks.flying[0]
  expect (spark.point(0), spark.point(0.5), spark.point(1))
    == (vec2(0, 0), vec2(5, -3), vec2(10, 0))

  for _ in 0..2 * flight_ticks { sparks.tick() }
  expect sparks.flying.is_empty()
}
