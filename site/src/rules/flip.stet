// The ways in which a shop can be shown. The rules only ever see it as it was dealt, so a flip
// can't change an answer, even by rounding. Each flip undoes itself, so the same functions lead
// from the shop to its picture and back.
import ./geometry { Point, point }
import ./shop { depth, width }

pub table Flip  | swaps_sides: Bool | swaps_ends: Bool {
  unflipped     | false             | false
  left_to_right | true              | false
  top_to_bottom | false             | true
  both_ways     | true              | true
}

// The flip for the try after this one.
pub table after(flip: Flip) -> Flip {
  :unflipped or :both_ways => :left_to_right
  :left_to_right           => :top_to_bottom
  :top_to_bottom           => :both_ways
}

// No try looks like the shift, or like the try before it.
claim every flip: Flip { after(flip) != :unflipped and after(flip) != flip }

pub fn Flip.place(self, spot: Point) -> Point {
  point(
    if @swaps_sides { width - spot.x } else { spot.x },
    if @swaps_ends { depth - spot.y } else { spot.y },
  )
}

pub fn Flip.step(self, step: Point) -> Point { @place(step) - @place(point(0.0, 0.0)) }

// Which of a row of things, listed from the left, is shown at this position from the left.
pub fn Flip.index_at(self, position: Int, count: Int) -> Int {
  require 0 <= position < count
  claim 0 <= result < count

  if @swaps_sides { count - 1 - position } else { position }
}

// Nobody is shown twice, or left out.
pub proof fn shows_everyone(flip: Flip, index: Int, count: Int) {
  require 0 <= index < count
  claim flip.index_at(flip.index_at(index, count), count) == index
}
