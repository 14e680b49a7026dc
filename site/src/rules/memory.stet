// The keeper's small memory. Each measurement fills a slot, and only the weight can pay to empty
// one.
import ./airlock { Side }
import ./ledger { Ledger, MoleculeId }

pub const capacity = 24

// The keeper either lets a molecule through to one of the rooms, or leaves it where it is.
pub type Verdict = admit(to: Side) | refuse

// Once its molecule has gone, a reading is no longer current. It's then no use, but still fills its
// slot.
pub data Reading { molecule: MoleculeId, speed: Size, verdict: Verdict, is_current: Bool = true }

// The oldest reading comes first. `measured` and `cleared` count all that there have ever been.
pub type Memory {
  pub readonly readings: List<Reading> = [],
  pub readonly measured: Int = 0,
  pub readonly cleared: Int = 0,
}
  claim @readings.size <= capacity
  // Every measurement is still here, or has been cleared.
  claim @measured == @readings.size + @cleared
  // No molecule has two current readings, which might disagree.
  claim every i, one in @readings {
    every j, other in @readings {
      if one.is_current and other.is_current and one.molecule == other.molecule { i == j }
    }
  }

pub fn Memory.new() -> Memory { Memory {} }

pub fn Memory.is_full(self) -> Bool { @readings.size == capacity }

pub fn Memory.knows(self, molecule: MoleculeId) -> Bool {
  @readings.any(reading => reading.is_current and reading.molecule == molecule)
}

pub fn Memory.record(edit self, reading: Reading) {
  proved require not @is_full() and not @knows(reading.molecule)
  claim @readings == old @readings + [reading] and @cleared == old @cleared

  @readings.push(reading)
  @measured += 1
}

pub fn Memory.expire(edit self, position: Size) {
  require position < @readings.size
  claim @measured == old @measured and @cleared == old @cleared
  claim every at, reading in old @readings {
    @readings[at]
      == (if at == position { Reading { ..reading, is_current: false } } else { reading })
  }

  @readings[position].is_current = false
}

// Returns false if there's nothing to clear, or the weight can't pay.
pub fn Memory.clear_oldest(edit self, edit ledger: Ledger) -> Bool {
  spec price = old ledger.clearing_price()
  claim result == (old @readings.size > 0 and old ledger.weight >= price)
  claim if result { @readings == (old @readings)[1..] }
  claim if result { ledger.weight == old ledger.weight - price }
  claim if result { ledger.waste == old ledger.waste + price }
  claim if not result { identical(self, old self) and identical(ledger, old ledger) }

  if @readings.is_empty() or not ledger.pay_for_clearing() { return false }
  _ = @readings.remove(0)
  @cleared += 1
  true
}
