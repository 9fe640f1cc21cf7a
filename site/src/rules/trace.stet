// The mirrors that the player has traced the light through.
import ./fan { Fan, fan_after }
import ./flip { Flip }
import ./geometry { Point }
import ./shop { Shop }

// The route after a tap on a mirror, or none if no light from there reaches its glass.
pub fn after_tap(shop: Shop, limit: u8, route: [Int], mirror: Int) -> List<Int>? {
  require route.size <= limit, limit >= 1, is_lit(shop, route)

  spec is_last = route.last() == mirror
  spec goes_on = not is_last and route.size < limit and is_lit(shop, route + [mirror])
  claim if is_last { result is some(left) and left == route[..route.size - 1] }
  claim if goes_on { result is some(longer) and longer == route + [mirror] }
  claim if not is_last and not goes_on {
    if is_lit(shop, [mirror]) {
      result is some(fresh) and fresh == [mirror]
    } else {
      result is none
    }
  }

  // No trace shows light that the gaze wouldn't survive, or that isn't there.
  claim if result is some(traced) { traced.size <= limit and is_lit(shop, traced) }

  if route.last() == mirror { return route[..route.size - 1] }
  longer = route + [mirror]
  if longer.size <= limit and is_lit(shop, longer) { return longer }
  if is_lit(shop, [mirror]) { [mirror] } else { none }
}

pub fn is_lit(shop: Shop, route: [Int]) -> Bool { fan_after(shop, route) is not none }

// One fan for each bounce.
pub fn fans_along(shop: Shop, route: [Int]) -> List<Fan> {
  require is_lit(shop, route)
  claim result.size == route.size

  List.filled_by(route.size, i => {
    fan_after(shop, route[..i + 1]) else panic("a lit route is lit all the way")
  })
}

pub data Lettered { key mirror: Int, letter: Text }

// The letters run from the left, since the shop's own order would hint at the gaze's route.
pub fn lettered(shop: Shop, flip: Flip) -> List<Lettered> {
  var order = List.filled_by(shop.mirrors.size, mirror => mirror)
  order.sort_by(mirror => flip.place(shop.mirrors[mirror].glass.middle()).x.to_int_clamped())
  List.filled_by(order.size, i => Lettered { mirror: order[i], letter: "{Char(u8('A' + i))}" })
}

pub fn nearest_mirror(shop: Shop, place: Point) -> Int {
  List
      .filled_by(shop.mirrors.size, mirror => mirror)
      .min_by(mirror => shop.mirrors[mirror].glass.distance_to(place))
    else panic("the shop has no mirrors")
}
