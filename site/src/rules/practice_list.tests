fn missed(seed: Int, flip: Flip = :left_to_right) -> Missed {
  Missed { seed: u32(seed), fitting: :rounds, flip }
}

fn list_of(count: Int) -> PracticeList {
  var list = PracticeList()
  for seed in 0..count { list.add(missed(seed)) }

  list
}

test "a shop that's missed again keeps its place and its flip, even in a full list" {
  var list = list_of(each(2, 24))
  list.count_try(missed(0), false)
  before = copy list
  for seed in [0, 1] { list.add(missed(seed)) }

  expect list == before
}

test "another pair of the same shift is another shop" {
  var list = list_of(1)
  list.add(Missed { ..missed(0), fitting: :stars })
  expect list.shops.map(shop => shop.fitting) == [:rounds, :stars]
}

test "a 25th shop pushes out the front one" {
  expect list_of(25).shops == List.filled_by(24, i => missed(i + 1))
}

test "a try takes its shop off or sends it to the back, and loses no other" {
  var list = list_of(24)
  list.count_try(missed(0), false)
  expect list.shops == List.filled_by(23, i => missed(i + 1)) + [missed(0, flip: :top_to_bottom)]
  list.count_try(missed(5), true)
  expect list.shops.size == 23 and not list.shops.has(missed(5))
}

test "the flips go round" {
  var list = list_of(1)
  for flip in [Flip.top_to_bottom, Flip.both_ways, Flip.left_to_right] {
    list.count_try(list.shops[0], false)
    expect list.shops == [missed(0, flip: flip)]
  }
}

test "a try of a shop that has gone from the list puts it back, unless it's cleared" {
  is_cleared = each(false, true)
  var list = list_of(1)
  list.count_try(missed(9), is_cleared)
  expect list.shops.map(shop => shop.seed)
    == if is_cleared { [u32(0)][..] } else { [u32(0), 9][..] }
}
