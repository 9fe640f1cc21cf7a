// The shops that the player has missed, in the order that they'll be practiced.
import json { Json }
import ./fittings { Fitting }
import ./flip { Flip, after }

const most_shops = 24

// The shift and the pair that deal a shop, and how it's flipped for its next try.
pub data Missed { seed: u32, fitting: Fitting, flip: Flip } where flip != :unflipped

pub fn Missed.is_same_shop(self, other: Missed) -> Bool {
  @seed == other.seed and @fitting == other.fitting
}

pub type PracticeList { pub readonly shops: List<Missed> }
  claim @shops.size <= 24

  // allow(slow-guard): a list that's too long has already been refused.
  claim every later in 0..@shops.size {
    every earlier in 0..later { not @shops[earlier].is_same_shop(@shops[later]) }
  }

pub PracticeList is Json

pub fn PracticeList.new() -> PracticeList { PracticeList { shops: [] } }

// The shop joins the back, and a 25th pushes out the front one.
pub spec fn joined(shops: [Missed], missed: Missed) -> [Missed] {
  (if shops.size == 24 { shops[1..] } else { shops }) + [missed]
}

// A shop that's already listed keeps its place and its flip.
pub fn PracticeList.add(edit self, missed: Missed) {
  spec is_listed = any other in old @shops { other.is_same_shop(missed) }
  claim @shops == if is_listed { old @shops } else { joined(old @shops, missed) }

  if @shops.any(other => other.is_same_shop(missed)) { return }
  if @shops.size == most_shops { _ = @shops.remove(0) }
  @shops.push(missed)
}

// The shop may not be at the front, or there at all, since another tab can change the list.
pub fn PracticeList.count_try(edit self, tried: Missed, is_cleared: Bool) {
  spec others = (old @shops).filter(other => not other.is_same_shop(tried))
  claim @shops
    == if is_cleared { others } else { joined(others, Missed { ..tried, flip: after(tried.flip) }) }

  @shops = @shops.filter(other => not other.is_same_shop(tried))
  if not is_cleared { @add(Missed { ..tried, flip: after(tried.flip) }) }
}
