// The gantry, the weight that the engine winds up it, and the bell at the top.
import math { pi }
import shading { Vec2, direction, sin, vec2 }
import ./colors { brass, iron, steel, work }
import ./drawing { Drawing }
import ./forms { disc, rod, slab }
import ./layout { bench_y }
import ./piston
import ./pose { Pose }
import ./wheels { draw_rope, draw_wheel }

pub const winch = vec2(77.7, 49)
const winch_radius: F32 = 3
const pulley = vec2(83.5, -49)
const pulley_radius: F32 = 4.5
const bell_pivot = vec2(93.5, -54.5)
const beam_y: F32 = -56
const ruler_x: F32 = 100

// How far the weight rises from the bench to the bell.
const travel: F32 = 87

// This goes behind the flywheel and the rooms' legs.
pub fn draw_belt(edit art: Drawing, pose: Pose) {
  (small, large) = (vec2(0, 2), vec2(0, winch_radius))
  draw_rope(edit art, piston.axle - small, winch - large, pose.strokes * 2 * pi)
  draw_rope(edit art, winch + large, piston.axle + small, pose.strokes * 2 * pi)
}

pub fn draw(edit art: Drawing, pose: Pose, seconds: F32) {
  risen = pose.lift * travel
  rim = vec2(pulley_radius, 0)
  draw_gantry(edit art)
  draw_ruler(edit art, risen)
  draw_wheel(edit art, winch, winch_radius, pose.strokes * pi * 2 / winch_radius, brass)
  draw_rope(edit art, pulley - rim, vec2(pulley.x - pulley_radius, winch.y), risen)
  draw_rope(edit art, weight_center(pose.lift) - vec2(0, 8), pulley + rim, 0)
  draw_wheel(edit art, pulley, pulley_radius, -risen / pulley_radius, brass)
  draw_bell(edit art, pose.ringing, seconds)
  draw_weight(edit art, pose.lift)
}

pub fn weight_center(lift: F32) -> Vec2 {
  vec2(pulley.x + pulley_radius, bench_y - 5.5 - lift * travel)
}

fn draw_gantry(edit art: Drawing) {
  post = slab(vec2(74.5, (beam_y + bench_y) / 2), vec2(0.9, (bench_y - beam_y) / 2))
  art.metal(post, iron)
  art.metal(slab(vec2(ruler_x, post.center.y), vec2(1.7, post.half_size.y)), iron)
  art.metal(rod(vec2(pulley.x, beam_y), pulley, 0.8), iron)
  art.metal(rod(vec2(73.5, beam_y), vec2(ruler_x + 1.5, beam_y), 1.3), iron)
  for x in [post.center.x, ruler_x] {
    art.metal(slab(vec2(x, bench_y - 0.8), vec2(2.6, 0.8)), brass)
  }
}

// The ruler is lit up to the foot of the weight.
fn draw_ruler(edit art: Drawing, risen: F32) {
  foot = vec2(ruler_x, bench_y)
  lit = slab(foot - vec2(0, risen / 2), vec2(0.5, risen / 2))
  art.paint(slab(foot - vec2(0, travel / 2), vec2(0.55, travel / 2)), colors.ink)
  art.glow(lit, work * 0.25, 3)
  art.paint(lit, work)
  for tenth in 1..=10 {
    art.paint(slab(foot - vec2(1.7, F32(tenth) * travel / 10), vec2(1, 0.14)), brass)
  }
}

// The weight glows with the work that it holds.
fn draw_weight(edit art: Drawing, lift: F32) {
  center = weight_center(lift)
  body = slab(center, vec2(5.5, 7), 1.2).tapered(0.25).turned(-pi / 2)
  art.shadow(body)
  art.glow(body, work * (lift * 0.3), 9)
  art.metal(disc(center - vec2(0, 6.4), 1.8).outlined(0.5), steel)
  art.metal(body, work.mix(brass, 0.5) * 1.15)
  art.paint(slab(center + vec2(0, 0.4), vec2(4.7, 2.2), 0.8), colors.ink, 0.97)
}

fn draw_bell(edit art: Drawing, ringing: F32, seconds: F32) {
  down = direction(pi / 2 + sin(seconds * 11) * 0.4 * ringing)
  (mouth, across) = (bell_pivot + down * 8, down.perpendicular())
  art.glow(disc(bell_pivot + down * 5, 2), work * (ringing * 0.8), 16)
  art.metal(disc(bell_pivot + vec2(0, 9.2), 1), steel)
  art.metal(disc(bell_pivot + down * 0.6, 0.9), brass)
  art.clay(
    slab(mouth - down * 1.6, vec2(1.6, 3.7)).tapered(0.32).turned((-down.y).atan2(-down.x)),
    brass,
  )
  art.clay(rod(mouth - down * 2.6, bell_pivot + down * 3.8, 2.6), brass)
  art.metal(rod(mouth - across * 3.5, mouth + across * 3.5, 0.6), brass)
  for wave in 0..3 {
    age = (seconds * 0.8 + F32(wave) / 3).floor_mod(1)
    ring = disc(bell_pivot + vec2(0, 6), 6 + age * 30).outlined(0.1)
    art.glow(ring, work * (ringing * (1 - age).powi(2) * 0.6), 1.2)
  }
}
