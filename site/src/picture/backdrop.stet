// The shader for all that's behind the apparatus: the wall, the bench, and the air in the rooms.
import shading {
  Rgb, Vec2, abs, cos, exp, fract, noise, rgb, saturate, sin, smoothstep, srgb, vec2,
}
import ./colors
import ./forms { slab }
import ./layout { bench_y, room_half_size }

const wall_green = srgb(0x1d383d)
const walnut = srgb(0x5a3722)
const lamplight = rgb(1, 0.9, 0.7)
const frost_white = rgb(0.3, 0.55, 0.8)

const left_room = slab(layout.room_center(:left), room_half_size)
const right_room = slab(layout.room_center(:right), room_half_size)
const passage = slab(vec2(0, 0), vec2(layout.near_wall_x + 1, layout.passage_half_height))

pub data Backdrop { left_kelvin: F32, right_kelvin: F32, seconds: F32 }

pub fn Backdrop.color_at(self, point: Vec2) -> Rgb {
  (to_left, to_right) = (left_room.distance(point), right_room.distance(point))
  to_room = min(to_left, to_right)
  kelvin = if point.x < 0 { @left_kelvin } else { @right_kelvin }
  if to_room < 0 {
    return air(point, -to_room, kelvin, @seconds) + frost(point, -to_room, kelvin)
  }

  if passage.distance(point) < 0 {
    return air(point, 0, kelvin, @seconds).mix(colors.ink * 1.6, smoothstep(0, 6, to_room))
  }

  lamp = lamplight * (0.12 + 1.15 * exp(-(point - vec2(10, -22)).length_squared() / 7000))
  spill = colors.of_room(@left_kelvin) * (2.2 * exp(-to_left / 11))
    + colors.of_room(@right_kelvin) * (2.2 * exp(-to_right / 11))
  surface = if point.y < bench_y { wallpaper(point) } else { bench(point) }
  surface * lamp + (surface * 0.4 + 0.016) * spill
}

// A haze drifts upward, in the room's own color.
fn air(point: Vec2, from_wall: F32, kelvin: F32, seconds: F32) -> Rgb {
  swirl = noise(point * 0.06 + vec2(seconds * 0.07, seconds * 0.16))
  haze = noise(point * vec2(0.13, 0.07) + vec2(swirl * 2.5, seconds * 0.3))
  glow = 0.022 + 0.05 * haze * haze + 0.1 * exp(-from_wall / 3.5)
  colors.ink * 0.7 + colors.of_room(kelvin) * glow
}

// Frost creeps in from the walls of a cold room.
fn frost(point: Vec2, from_wall: F32, kelvin: F32) -> Rgb {
  crystals = ridges(point * 0.35) * 0.5 + ridges(point * 0.9) * 0.3 + ridges(point * 2.3) * 0.2
  depth = saturate((275 - kelvin) / 90) * 8
  frost_white * (saturate((depth * crystals * crystals - from_wall) * 0.3) * crystals.powi(3) * 0.4)
}

fn ridges(point: Vec2) -> F32 { 1 - abs(noise(point.rotate(vec2(0.8, 0.6))) * 2 - 1) }

// A trellis of wavy lines, with a dot in each cell.
fn wallpaper(point: Vec2) -> Rgb {
  across = abs(fract(point.x / 12) - 0.5)
  wave = sin(point.y * 0.35)
  trellis = smoothstep(0.028, 0.008, abs(across - 0.25 - wave * 0.21))
  dot = smoothstep(0.07, 0.04, abs(across - 0.25 + wave * 0.25) + abs(cos(point.y * 0.35)) * 0.12)
  skirting_shadow = 1 - 0.6 * exp((point.y - bench_y) / 5)
  wall_green * ((0.85 + 0.3 * max(trellis, dot) + 0.1 * noise(point * 1.7)) * skirting_shadow)
}

fn bench(point: Vec2) -> Rgb {
  depth = point.y - bench_y
  grain = noise(vec2(point.x * 0.03, point.y * 1.3 + noise(point * 0.05) * 5))
  edge = 1.6 * exp(-depth * 1.6) + smoothstep(4.2, 3.8, depth) * 0.9 + 0.35
  walnut * ((0.65 + 0.6 * grain) * edge)
}
