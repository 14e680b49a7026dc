// A list of forms, each with a color and a finish, that the GPU draws in one call.
import gpu
import graphics as g
import shading { Rgb, Rgba, Vec2, Vec3, black, saturate, smoothstep, sqrt, vec2, vec3, white }
import ./forms { Form }

// The direction to the lamp, which is above the viewer and to the left.
const to_lamp = vec3(-0.4, -0.62, 0.67)

type Finish = flat | metal | clay | glass | glow | shadow

// A glow or a shadow fades away over `spread`, outside its form.
data Mark { form: Form, finish: Finish, color: Rgb, opacity: F32 = 1, spread: F32 = 0 }

// Later marks cover earlier ones.
pub type Drawing { marks: List<Mark> = [] }

pub fn Drawing.new() -> Drawing { Drawing {} }

pub fn Drawing.paint(edit self, form: Form, color: Rgb, opacity: F32 = 1) {
  @marks.push(Mark { form, finish: :flat, color, opacity })
}

pub fn Drawing.metal(edit self, form: Form, color: Rgb) {
  @marks.push(Mark { form, finish: :metal, color })
}

pub fn Drawing.clay(edit self, form: Form, color: Rgb) {
  @marks.push(Mark { form, finish: :clay, color })
}

pub fn Drawing.glass(edit self, form: Form) {
  @marks.push(Mark { form, finish: :glass, color: white })
}

pub fn Drawing.glow(edit self, form: Form, color: Rgb, spread: F32) {
  @marks.push(Mark { form, finish: :glow, color, spread })
}

// The shadow that a form casts on the wall.
pub fn Drawing.shadow(edit self, form: Form) {
  cast = form.moved(vec2(0.8, 1.3))
  @marks.push(Mark { form: cast, finish: :shadow, color: black, opacity: 0.6, spread: 3.5 })
}

// `pixel_size` is in the camera's units. Edges are smoothed over that much.
pub fn Drawing.draw(self, edit pass: g.RenderPass, pixel_size: F32) {
  pass.draw_quads(
    gpu.Buffer.of(@marks),
    :premultiplied,
    mark => mark.form.quad(mark.spread + pixel_size),
    (pixel, mark) => mark.color_at(pixel.position_2d(), pixel_size),
  )
}

fn Mark.color_at(self, point: Vec2, pixel_size: F32) -> Rgba {
  distance = @form.distance(point)
  coverage = saturate(0.5 - distance / pixel_size) * @opacity
  fading = saturate(1 - distance / max(@spread, 0.001)).powi(3) * @opacity
  match @finish {
    :flat => @color.opaque() * coverage
    :metal => polished(@color, @normal(point, distance, 1.1), point).opaque() * coverage
    :clay => matte(@color, @normal(point, distance, 9)).opaque() * coverage
    :glass => glazed(@normal(point, distance, 9)) * coverage
    :glow => (@color * fading).with_alpha(0)
    :shadow => @color.with_alpha(fading)
  }
}

// Which way the surface would face, if the form's edges were rounded off by `bevel`.
fn Mark.normal(self, point: Vec2, distance: F32, bevel: F32) -> Vec3 {
  nearby = vec2(@form.distance(point + vec2(0.02, 0)), @form.distance(point + vec2(0, 0.02)))
  slope = saturate(1 + distance / max(min(bevel, @form.thickness()), 0.001))
  Vec3.of((nearby - distance).normalize_or_zero() * slope, sqrt(saturate(1 - slope * slope)))
}

fn matte(color: Rgb, normal: Vec3) -> Rgb {
  light = saturate(normal.dot(to_lamp))
  color * (0.2 + light) + white * (light.powi(24) * 0.1)
}

fn polished(color: Rgb, normal: Vec3, point: Vec2) -> Rgb {
  light = saturate(normal.dot(to_lamp))
  sheen = 0.8 + 0.25 * (point.x * 0.21 + point.y * 0.13).sin()
  color * ((0.1 + light * light * 1.1) * sheen) + color.mix(white, 0.4) * (light.powi(14) * 0.9)
}

fn glazed(normal: Vec3) -> Rgba {
  rim = (1 - normal.z).powi(3) * 0.5
  glint = smoothstep(0.975, 0.995, normal.dot(to_lamp)) * 0.3
  Rgba { r: 0.7, g: 0.9, b: 1, a: 0.6 } * (0.012 + rim + glint)
}
