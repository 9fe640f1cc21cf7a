// The ways in which a shop can be shown.

pub table Flip  | swaps_sides: Bool | swaps_ends: Bool {
  unflipped     | false             | false
  left_to_right | true              | false
  top_to_bottom | false             | true
  both_ways     | true              | true
}

// The flip for the try after this one.
pub table after(flip: Flip) -> Flip {
  :unflipped or :both_ways => :left_to_right
  :left_to_right           => :top_to_bottom
  :top_to_bottom           => :both_ways
}

// No try looks like the shift, or like the try before it.
claim every flip: Flip { after(flip) != :unflipped and after(flip) != flip }
