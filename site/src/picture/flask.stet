// The flask that collects the waste heat of clearing the memory.
import shading { fract, random, sin, vec2 }
import ./colors { brass, waste }
import ./drawing { Drawing }
import ./forms { disc, slab }

pub const mouth = vec2(36, -52.5)

const foot = vec2(mouth.x, -25)
const height: F32 = 22
const radius: F32 = 6.5

// `fullness` runs from 0 to 1.
pub fn draw(edit art: Drawing, fullness: F32, seconds: F32) {
  body = slab(foot - vec2(0, height / 2), vec2(radius + 0.6, height / 2 + 2.4), 3)
  art.shadow(body)
  art.paint(body, colors.ink, 0.75)
  draw_heat(edit art, fullness * height, seconds)
  art.glass(body)
  for fifth in 1..=5 {
    art.paint(
      slab(foot + vec2(radius - 1.5, -F32(fifth) * height / 5), vec2(1.2, 0.12)),
      colors.paper,
      0.5,
    )
  }

  art.metal(slab(foot + vec2(0, 1.2), vec2(radius + 1.6, 1.25)), brass)
  art.metal(slab(mouth + vec2(0, 1.6), vec2(2.2, 1.7)), brass)
  art.metal(slab(mouth, vec2(3.4, 0.6)), brass)
}

fn draw_heat(edit art: Drawing, depth: F32, seconds: F32) {
  pool = slab(foot - vec2(0, depth / 2), vec2(radius, depth / 2))
  strength = min(depth, 1)
  art.glow(pool, waste * (0.22 * strength), 9)
  art.paint(pool, waste * 0.4, strength)
  art.glow(slab(foot - vec2(0, depth), vec2(radius - 0.3, 0.05)), waste * strength, 1.5)
  for bubble in 0..14 {
    age = fract(seconds * (0.1 + random(bubble) * 0.2) + random(bubble + 20))
    x = (random(bubble + 40) * 2 - 1) * (radius - 1.4) + sin(age * 9 + F32(bubble)) * 0.5
    at = foot + vec2(x, -age * min(depth * 1.5 + 4, height))
    art.glow(disc(at, 0.15), waste * (strength * (1 - age)), 1)
  }
}
