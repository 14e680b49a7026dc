// Everything in the picture is cut from one form: a box, which can be rounded, tapered, turned or
// hollowed out.
import shading { Quad, Vec2, abs, direction, saturate, vec2 }

// `axis` is the direction of its length. With an `outline`, only that much either side of its edge
// is solid.
pub data Form {
  center: Vec2,
  half_size: Vec2,
  rounding: F32,
  axis: Vec2 = vec2(1, 0),
  taper: F32 = 0,
  outline: F32 = 0,
}

pub fn disc(center: Vec2, radius: F32) -> Form { slab(center, vec2(radius, radius), radius) }

pub fn slab(center: Vec2, half_size: Vec2, rounding: F32 = 0.3) -> Form {
  Form { center, half_size, rounding }
}

// A line with round ends.
pub fn rod(from: Vec2, to: Vec2, radius: F32) -> Form {
  half_size = vec2((to - from).length() / 2 + radius, radius)
  axis = (to - from).normalize() else vec2(1, 0)
  Form { center: from.mix(to, 0.5), half_size, rounding: radius, axis }
}

pub fn Form.turned(self, angle: F32) -> Form { Form { ..self, axis: direction(angle) } }

// At 1, its far end narrows to a point.
pub fn Form.tapered(self, taper: F32) -> Form { Form { ..self, taper } }

pub fn Form.outlined(self, outline: F32) -> Form { Form { ..self, outline } }

pub fn Form.moved(self, by: Vec2) -> Form { Form { ..self, center: @center + by } }

// Half of its width where it's solid.
pub fn Form.thickness(self) -> F32 {
  if @outline > 0 { @outline } else { min(@half_size.x, @half_size.y) }
}

// How far a point is from the edge. It's negative inside.
pub fn Form.distance(self, point: Vec2) -> F32 {
  offset = point - @center
  local = vec2(offset.dot(@axis), offset.dot(@axis.perpendicular()))
  along = saturate(local.x / max(@half_size.x, 0.001) * 0.5 + 0.5)
  half_size = vec2(@half_size.x, @half_size.y * (1 - @taper * along))
  rounding = min(@rounding, min(half_size.x, half_size.y))
  corner = local.abs() - half_size + rounding
  solid = corner.max(Vec2.zero()).length() + min(max(corner.x, corner.y), 0) - rounding
  if @outline > 0 { abs(solid) - @outline } else { solid }
}

pub fn Form.quad(self, margin: F32) -> Quad {
  reach = @half_size + (@outline + margin)
  Quad { center: @center, across: @axis * reach.x, down: @axis.perpendicular() * reach.y }
}

expect disc(vec2(1, 1), 2).distance(vec2(4, 5)) == 3
expect disc(vec2(0, 0), 2).outlined(0.5).distance(vec2(0, 0)) == 1.5
expect rod(vec2(0, 0), vec2(0, 8), 1).distance(vec2(0, 10)) == 1
