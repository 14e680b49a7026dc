// The keeper's memory, as an arch of lamps over its head.
import math { pi }
import shading { Rgb, Vec2, direction, vec2, white }
import ../rules/memory { Memory, Slot, capacity }
import ./colors { brass }
import ./drawing { Drawing }
import ./forms { disc, rod }
import ./molecules { Trails }

const arch_center = vec2(0, -28)
const arch_radius: F32 = 20

// The arch goes this far past a half circle at each end, to stand on the rooms.
const overhang: F32 = 0.18

// Where the measurement with this number is kept, counting from 0. The slots are used in rotation.
pub fn slot_center(measurement: Int) -> Vec2 {
  along = F32(measurement % capacity) / F32(capacity - 1)
  arch_center + direction(pi - overhang + along * (pi + 2 * overhang)) * arch_radius
}

pub fn draw(edit art: Drawing, memory: Memory) {
  for slot in 0..capacity {
    center = slot_center(slot)
    art.metal(rod(center, arch_center, 0.16), brass * 0.5)
    art.metal(disc(center, 1.6), brass)
    art.clay(disc(center, 1.15), colors.iron * 0.25)
  }

  for position, slot in memory.slots {
    (center, tint) = (slot_center(memory.cleared + position), tint_of(slot))
    art.glow(disc(center, 1), tint * 0.4, 3.5)
    art.paint(disc(center, 1.15), tint)
    art.glow(disc(center - 0.35, 0.05), white * 0.6, 0.9)
  }
}

// Rings each molecule that the keeper has its eye on, and ties it to its slot by a thread.
pub fn draw_threads(edit art: Drawing, memory: Memory, trails: Trails, progress: F32) {
  for position, slot in memory.slots {
    reading = slot.current() else continue
    (molecule, tint) = (trails.point(reading.molecule, progress), tint_of(slot))
    lamp = slot_center(memory.cleared + position)
    art.glow(rod(lamp, molecule + (lamp - molecule).normalize_or_zero() * 2, 0.03), tint * 0.4, 0.6)
    art.paint(disc(molecule, 2).outlined(0.2), tint)
  }
}

fn tint_of(slot: Slot) -> Rgb {
  :reading(reading) = slot else return colors.student
  match reading.verdict {
    :admit(:left) => colors.cold
    :admit(:right) => colors.hot
    :refuse => colors.mild * 0.4
  }
}
