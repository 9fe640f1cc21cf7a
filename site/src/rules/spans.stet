// Arithmetic on whole ranges of numbers at once. Rounding never swaps the order of two results, so
// working out the ends of a range bounds every float in it, with no allowance for error.
import ./geometry { Point }

// A span that's too big to work with, or has no number for an end, may hold anything at all.
pub data Span { low: F64, high: F64 }

const largest = 1e18
const anything = Span { low: -2.0 * largest, high: 2.0 * largest }

pub fn Span.is_bounded(self) -> Bool { -largest <= @low and @high <= largest }

pub spec fn Span.has(self, number: F64) -> Bool {
  opaque
  not @is_bounded() or @low <= number <= @high
}

pub fn Span.just(number: F64) -> Span {
  claim result.has(number)

  Span { low: number, high: number }
}

pub fn Span.plus(self, other: Span) -> Span {
  claim every a: F64, b: F64 {
    if @has(a) and other.has(b) { result.has(a + b) }
  }

  if not (@is_bounded() and other.is_bounded()) { return anything }
  Span { low: @low + other.low, high: @high + other.high }
}

pub fn Span.minus(self, other: Span) -> Span {
  claim every a: F64, b: F64 {
    if @has(a) and other.has(b) { result.has(a - b) }
  }

  if not (@is_bounded() and other.is_bounded()) { return anything }
  Span { low: @low - other.high, high: @high - other.low }
}

pub fn Span.times(self, other: Span) -> Span {
  claim every a: F64, b: F64 {
    if @has(a) and other.has(b) { result.has(a * b) }
  }

  if not (@is_bounded() and other.is_bounded()) { return anything }
  product = around(@low * other.low, @low * other.high, @high * other.low, @high * other.high)
  prove every a: F64, b: F64 {
    if @has(a) and other.has(b) { product.has(a * b) }
  } by {
    product_is_between(self, other, a, b)
  }

  product
}

proof fn product_is_between(p: Span, q: Span, a: F64, b: F64) {
  require p.is_bounded(), q.is_bounded(), p.has(a), q.has(b)

  spec bounds = around(p.low * q.low, p.low * q.high, p.high * q.low, p.high * q.high)
  claim bounds.low <= a * b <= bounds.high

  prove is_between(a * b, p.low * b, p.high * b)
  prove is_between(p.low * b, p.low * q.low, p.low * q.high)
  prove is_between(p.high * b, p.high * q.low, p.high * q.high)
}

pub fn Span.over(self, other: Span) -> Span {
  claim if result.is_bounded() {
    every b: F64 {
      if other.has(b) { b > 0.0 }
    }
  }

  claim every a: F64, b: F64 {
    if @has(a) and other.has(b) { result.has(a / b) }
  }

  if not (@is_bounded() and other.is_bounded() and other.low >= 1e-9) { return anything }
  quotient = around(@low / other.low, @low / other.high, @high / other.low, @high / other.high)
  prove every a: F64, b: F64 {
    if @has(a) and other.has(b) { quotient.has(a / b) }
  } by {
    quotient_is_between(self, other, a, b)
  }

  quotient
}

proof fn quotient_is_between(p: Span, q: Span, a: F64, b: F64) {
  require p.is_bounded(), q.is_bounded(), q.low >= 1e-9, p.has(a), q.has(b)

  spec bounds = around(p.low / q.low, p.low / q.high, p.high / q.low, p.high / q.high)
  claim bounds.low <= a / b <= bounds.high

  prove is_between(a / b, p.low / b, p.high / b)
  prove is_between(p.low / b, p.low / q.low, p.low / q.high)
  prove is_between(p.high / b, p.high / q.low, p.high / q.high)
}

spec fn is_between(number: F64, a: F64, b: F64) -> Bool { a <= number <= b or b <= number <= a }

fn around(a: F64, b: F64, c: F64, d: F64) -> Span {
  Span { low: min(min(a, b), min(c, d)), high: max(max(a, b), max(c, d)) }
}

pub fn Span.sqrt(self) -> Span {
  claim every a: F64 {
    if @has(a) { result.has(a.sqrt()) }
  }

  if not (@is_bounded() and @low >= 1.0) { return anything }
  Span { low: @low.sqrt() * 0.999999, high: @high.sqrt() * 1.000001 }
}

// Whether all of these are greater than all of the other's. It's none if that depends on which.
pub fn Span.exceeds(self, other: Span) -> Bool? {
  claim if result is some(answer) {
    every a: F64, b: F64 {
      if @has(a) and other.has(b) { (a > b) == answer }
    }
  }

  if not (@is_bounded() and other.is_bounded()) { return none }
  if @low > other.high { true } else if @high <= other.low { false } else { none }
}

pub fn Span.max(self, other: Span) -> Span {
  claim every a: F64, b: F64 {
    if @has(a) and other.has(b) { result.has(max(a, b)) }
  }

  if not (@is_bounded() and other.is_bounded()) { return anything }
  Span { low: max(@low, other.low), high: max(@high, other.high) }
}

pub fn Span.min(self, other: Span) -> Span {
  claim every a: F64, b: F64 {
    if @has(a) and other.has(b) { result.has(min(a, b)) }
  }

  if not (@is_bounded() and other.is_bounded()) { return anything }
  Span { low: min(@low, other.low), high: min(@high, other.high) }
}

// Whether all of these are from 0 to 1. It's none if only some are.
pub fn Span.is_fraction(self) -> Bool? {
  claim if result is some(answer) {
    @is_bounded() and every a: F64 {
      if @has(a) { (0.0 <= a <= 1.0) == answer }
    }
  }

  if not @is_bounded() { return none }
  if @high < 0.0 or @low > 1.0 { false } else if 0.0 <= @low and @high <= 1.0 { true } else { none }
}

// The part that's from 0 to 1.
pub fn Span.fractions(self) -> Span {
  claim every a: F64 {
    if @has(a) and 0.0 <= a <= 1.0 { result.has(a) }
  }

  if not @is_bounded() { return Span { low: 0.0, high: 1.0 } }
  Span { low: max(@low, 0.0), high: min(@high, 1.0) }
}

fn Span.halves(self) -> (Span, Span) {
  claim every a: F64 {
    if @has(a) { result.0.has(a) or result.1.has(a) }
  }

  middle = (@low + @high) / 2.0
  (Span { low: @low, high: middle }, Span { low: middle, high: @high })
}

// An upright rectangle of places, or of steps from one place to another.
pub data Region { x: Span, y: Span }

pub spec fn Region.has(self, place: Point) -> Bool {
  opaque
  @x.has(place.x) and @y.has(place.y)
}

pub fn Region.just(place: Point) -> Region {
  claim result.has(place)

  Region { x: Span.just(place.x), y: Span.just(place.y) }
}

pub fn Region.corner(self) -> Point { Point { x: @x.low, y: @y.low } }

pub fn Region.plus(self, other: Region) -> Region {
  claim every a: Point, b: Point {
    if @has(a) and other.has(b) { result.has(a + b) }
  }

  Region { x: @x.plus(other.x), y: @y.plus(other.y) }
}

pub fn Region.minus(self, other: Region) -> Region {
  claim every a: Point, b: Point {
    if @has(a) and other.has(b) { result.has(a - b) }
  }

  Region { x: @x.minus(other.x), y: @y.minus(other.y) }
}

pub fn Region.times(self, scale: Span) -> Region {
  claim every a: Point, b: F64 {
    if @has(a) and scale.has(b) { result.has(a * b) }
  }

  Region { x: @x.times(scale), y: @y.times(scale) }
}

pub fn Region.dot(self, other: Region) -> Span {
  claim every a: Point, b: Point {
    if @has(a) and other.has(b) { result.has(a.dot(b)) }
  }

  @x.times(other.x).plus(@y.times(other.y))
}

pub fn Region.cross(self, other: Region) -> Span {
  claim every a: Point, b: Point {
    if @has(a) and other.has(b) { result.has(a.cross(b)) }
  }

  @x.times(other.y).minus(@y.times(other.x))
}

// Cuts across the longer side.
pub fn Region.halves(self) -> (Region, Region) {
  claim every place: Point {
    if @has(place) { result.0.has(place) or result.1.has(place) }
  }

  if @x.high - @x.low >= @y.high - @y.low {
    (left, right) = @x.halves()
    (Region { x: left, y: @y }, Region { x: right, y: @y })
  } else {
    (top, bottom) = @y.halves()
    (Region { x: @x, y: top }, Region { x: @x, y: bottom })
  }
}
