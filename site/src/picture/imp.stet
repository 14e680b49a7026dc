// The keeper, who sits on the airlock with a hand on each door.
import shading { Vec2, direction, modulo, sin, smoothstep, sqrt, srgb, vec2, white }
import ../rules/airlock { Side }
import ./colors { brass, ink, paper }
import ./drawing { Drawing }
import ./forms { disc, rod, slab }
import ./layout { beside }
import ./pose { Pose }
import ./rooms

const head = vec2(0, -26.5)

const skin = srgb(0x4fb58c)
const waistcoat = srgb(0x7c2a3a)
const arm_bone: F32 = 5.6
const tail_links = 9

pub fn draw(edit art: Drawing, pose: Pose, seconds: F32) {
  // Off duty, its head sinks onto its chest.
  nod = vec2(pose.gaze * 0.7, sin(seconds * 2) * 0.22 + (1 - pose.wakefulness) * 1.6)
  draw_tail(edit art, seconds)
  for side in Side.all {
    draw_arm(edit art, side, rooms.handle(side, pose.door(side)))
  }

  draw_body(edit art)
  draw_head(edit art, head + nod)
  draw_face(edit art, head + nod + vec2(pose.gaze * 0.6, 0), pose, seconds)
}

fn draw_tail(edit art: Drawing, seconds: F32) {
  var joint = vec2(2, -7.5), heading = vec2(1, 0)
  for link in 0..tail_links {
    heading = direction(-0.1 - F32(link) * 0.23 + sin(seconds * 1.7 - F32(link) * 0.7) * 0.2)
    art.paint(rod(joint, joint + heading * 1.7, 0.4), skin * 0.45)
    joint += heading * 1.7
  }

  art.clay(rod(joint, joint + heading * 1.2, 1.3).tapered(0.95), skin * 0.7)
}

// The elbow bends outward by as much as the hand's reach leaves over.
fn draw_arm(edit art: Drawing, side: Side, hand: Vec2) {
  shoulder = beside(side, 2.6, -18.5)
  reach = hand - shoulder
  bend = sqrt(max(arm_bone * arm_bone - reach.length_squared() / 4, 0))
  elbow =
    shoulder.mix(hand, 0.5) - reach.normalize_or_zero().perpendicular() * (bend * F32(side.sign))
  art.clay(rod(shoulder, elbow, 0.85), skin)
  art.clay(rod(elbow, hand, 0.75), skin)
  art.clay(disc(hand - vec2(0, 0.5), 1.15), skin)
}

fn draw_body(edit art: Drawing) {
  art.clay(rod(vec2(0, -10.5), vec2(0, -17.5), 4.5).tapered(0.3), waistcoat)
  art.clay(rod(vec2(0, -20), vec2(0, -16), 2).tapered(0.9), paper)
  for button in 0..3 {
    art.metal(disc(vec2(0, -13.4 + F32(button) * 1.8), 0.45), brass * 1.5)
  }

  for side in Side.all {
    art.clay(rod(beside(side, 1.8, -6.7), beside(side, 3.7, -6.7), 1.1), skin)
  }
}

fn draw_head(edit art: Drawing, center: Vec2) {
  skull = slab(center, vec2(7, 6), 5.8)
  art.shadow(skull)
  for side in Side.all {
    ear = rod(center + beside(side, 6, 0), center + beside(side, 10.5, -2.8), 2.2)
    horn = rod(center + beside(side, 3.2, -4.5), center + beside(side, 5, -9.2), 1.7)
    art.clay(ear.tapered(0.92), skin * 0.8)
    art.clay(horn.tapered(0.9), paper)
  }

  art.clay(skull, skin)
}

fn draw_face(edit art: Drawing, center: Vec2, pose: Pose, seconds: F32) {
  unblinking = smoothstep(0.02, 0.12, (modulo(seconds, 4.3) - 4).abs())
  for side in Side.all {
    eye = center + beside(side, 2.9, -0.4)
    draw_eye(edit art, eye, pose.gaze, pose.wakefulness * unblinking * (1 - pose.forgetting))

    // Its brows tilt up in the middle as its memory fills.
    inner_end = eye + beside(side, -1.2, -2.7 - pose.worry * 1.1)
    art.paint(rod(inner_end, eye + beside(side, 1.2, -3.2 + pose.worry * 0.5), 0.28), skin * 0.12)
  }

  monocle = disc(center + vec2(2.9, -0.4), 2.5)
  art.glass(monocle)
  art.metal(monocle.outlined(0.28), brass * 1.4)
  draw_mouth(edit art, center + vec2(0, 3.5), 0.7 - pose.worry * 0.9 + pose.ringing * 0.6)
}

fn draw_eye(edit art: Drawing, center: Vec2, gaze: F32, openness: F32) {
  art.paint(slab(center, vec2(2, 0.22 + 1.9 * openness), 2), skin * 0.1)
  if openness < 0.25 { return }

  pupil = center + vec2(gaze * 0.75, 0.6 * openness)
  art.paint(slab(center, vec2(1.85, 1.95 * openness), 2), white * 0.85)
  art.paint(slab(pupil, vec2(0.95, openness), 1), ink)
  art.paint(disc(pupil - 0.3, 0.28 * openness), white)
}

// A negative `smile` is a frown.
fn draw_mouth(edit art: Drawing, center: Vec2, smile: F32) {
  for piece in -3..3 {
    (from, to) = (F32(piece) / 3, F32(piece + 1) / 3)
    lip = rod(
      vec2(from * 2, (0.5 - from * from) * smile),
      vec2(to * 2, (0.5 - to * to) * smile),
      0.24,
    )
    art.paint(lip.moved(center), skin * 0.08)
  }
}
