// What might make a safe place look exposed. The designer chooses its safe shoppers by these, so a
// change to this file, even to the order of the cases, can change what links deal.
//
// A decoy isn't the reason that a review gives, which can be improved without changing a deal. They
// don't always agree: a line that bounces outside the shop makes a decoy but not a reason, and the
// fifth reason has no decoy.
import ./geometry { Point }
import ./what_if { WhatIf, is_behind_mirror }

pub type Decoy = past_the_limit | behind_shelf | behind_mirror | past_the_glass

pub fn decoy_at(what_if: WhatIf, spot: Point) -> Decoy? {
  if what_if.no_shelves.line_to(spot) is not none { return :behind_shelf }
  if is_behind_mirror(what_if.real.shop, spot) { return :behind_mirror }
  if what_if.extra_bounce.line_to(spot) is not none { return :past_the_limit }
  for mirror in 0..what_if.longer_mirrors.size {
    if what_if.overshoot(mirror, spot) is not none { return :past_the_glass }
  }

  none
}
