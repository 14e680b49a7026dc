// The parts that the engine and the hoist have in common.
import math { tau }
import shading { Rgb, Vec2, direction, fract, srgb }
import ./colors { brass, steel }
import ./drawing { Drawing }
import ./forms { disc, rod }

const hemp = srgb(0xb39b6e)
const spokes = 6
const twist_length: F32 = 2.5

pub fn draw_wheel(edit art: Drawing, center: Vec2, radius: F32, angle: F32, color: Rgb) {
  rim = disc(center, radius).outlined(0.3 + radius * 0.08)
  art.shadow(rim)
  for spoke in 0..spokes {
    end = center + direction(angle + F32(spoke) * tau / F32(spokes)) * radius
    art.metal(rod(center, end, 0.2 + radius * 0.05).tapered(0.4), color)
  }

  art.metal(rim, color)
  art.metal(disc(center, 0.6 + radius * 0.16), brass)
  art.metal(disc(center, 0.55), steel)
}

// A rope whose twists have moved along it by `travel`.
pub fn draw_rope(edit art: Drawing, from: Vec2, to: Vec2, travel: F32) {
  art.clay(rod(from, to, 0.32), hemp)
  step = (to - from).normalize_or_zero() * twist_length
  for twist in 0..((to - from).length() / twist_length).to_int_clamped() {
    at = from + step * (F32(twist) + fract(travel / twist_length))
    art.paint(disc(at, 0.28), hemp * 0.2, 0.8)
  }
}
