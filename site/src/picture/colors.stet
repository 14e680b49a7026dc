// The picture's palette. Blue always means slow or cold, orange fast or hot, gold is work,
// violet is waste, and bright green is the student's doing.
import shading { Rgb, saturate, smoothstep, srgb }

pub const cold = srgb(0x2f9bff)
pub const mild = srgb(0xd9e2da)
pub const hot = srgb(0xff6420)
pub const work = srgb(0xffcf4a)
pub const waste = srgb(0xb55cff)
pub const student = srgb(0x5cffa8)

pub const brass = srgb(0xc2974a)
pub const copper = srgb(0xc06e45)
pub const steel = srgb(0xaebcc4)
pub const iron = srgb(0x44505a)
pub const ink = srgb(0x0a1016)
pub const paper = srgb(0xe6d9b8)

pub fn of_speed(meters_a_second: Int) -> Rgb {
  speed = F32(meters_a_second)
  cold.mix(mild, smoothstep(290, 430, speed)).mix(hot, smoothstep(390, 520, speed))
}

// The light that a room gives off.
pub fn of_room(kelvin: F32) -> Rgb {
  (mild * 0.22).mix(cold, saturate((295 - kelvin) / 70)).mix(hot, saturate((kelvin - 295) / 50))
}
