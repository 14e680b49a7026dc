// The keeper's small memory. Each measurement fills a slot, and only the weight can pay to empty
// one.
import ./airlock { Side }
import ./ledger { Ledger, MoleculeId }

pub const capacity = 24

// The keeper either lets a molecule through to one of the rooms, or leaves it where it is.
pub type Verdict = admit(to: Side) | refuse

// Once its molecule has gone, a reading is no longer current. It's then no use, but still fills its
// slot.
pub data Reading { molecule: MoleculeId, speed: Size, verdict: Verdict, is_current: Bool = true }

// A slot holds the keeper's reading of a molecule, or the student's choice to open a door.
pub type Slot = reading(Reading) | opening

// The slot's reading, if it has one that's still current.
pub fn Slot.current(self) -> Reading? {
  if self is :reading(reading) and reading.is_current { reading } else { none }
}

// The oldest slot comes first. `measured` and `cleared` count all that there have ever been.
pub type Memory {
  pub readonly slots: List<Slot> = [],
  pub readonly measured: Int = 0,
  pub readonly cleared: Int = 0,
}
  claim @slots.size <= capacity
  // Every measurement is still here, or has been cleared.
  claim @measured == @slots.size + @cleared
  // No molecule has two current readings, which might disagree.
  claim every i, one in @slots {
    every j, other in @slots {
      if one.current() is some(reading) and other.current()?.molecule == reading.molecule { i == j }
    }
  }

pub fn Memory.new() -> Memory { Memory {} }

pub fn Memory.is_full(self) -> Bool { @slots.size == capacity }

// It's full, and the weight can't pay to clear a slot.
pub fn Memory.is_jammed(self, ledger: Ledger) -> Bool {
  claim result == (@slots.size == 24 and ledger.weight < ledger.clearing_price())

  @is_full() and not ledger.can_pay_for_clearing()
}

pub fn Memory.knows(self, molecule: MoleculeId) -> Bool {
  @slots.any(slot => slot.current()?.molecule == molecule)
}

pub fn Memory.record(edit self, slot: Slot) {
  proved require not @is_full()
  proved require if slot is :reading(reading) { not @knows(reading.molecule) }
  claim @slots == old @slots + [slot] and @cleared == old @cleared

  @slots.push(slot)
  @measured += 1
}

pub fn Memory.expire(edit self, position: Size) {
  require position < @slots.size
  claim @measured == old @measured and @cleared == old @cleared
  claim every at, slot in old @slots {
    @slots[at]
      == (if at == position and slot is :reading(reading) {
        Slot.reading(Reading { ..reading, is_current: false })
      } else {
        slot
      })
  }

  if edit @slots[position] is :reading(reading) { reading.is_current = false }
}

// Returns false if there's nothing to clear, or the weight can't pay.
pub fn Memory.clear_oldest(edit self, edit ledger: Ledger) -> Bool {
  spec price = old ledger.clearing_price()
  claim result == (old @slots.size > 0 and old ledger.weight >= price)
  claim if result { @slots == (old @slots)[1..] }
  claim if result { ledger.weight == old ledger.weight - price }
  claim if result { ledger.waste == old ledger.waste + price }
  claim if not result { identical(self, old self) and identical(ledger, old ledger) }

  if @slots.is_empty() or not ledger.pay_for_clearing() { return false }
  _ = @slots.remove(0)
  @cleared += 1
  true
}
