// The claims would let every span hold anything, so these check that spans are no wider than need
// be.
fn span(low: F64, high: F64) -> Span { Span { low, high } }

expect span(1.0, 2.0).plus(span(-5.0, 3.0)) == span(-4.0, 5.0)
expect span(1.0, 2.0).minus(span(-5.0, 3.0)) == span(-2.0, 7.0)
expect span(-1.0, 2.0).times(span(-5.0, 3.0)) == span(-10.0, 6.0)
expect span(-1.0, 2.0).over(span(2.0, 4.0)) == span(-0.5, 1.0)
expect not span(1.0, 2.0).over(span(-1.0, 4.0)).is_bounded()
expect span(-1.0, 0.5).fractions() == span(0.0, 0.5)

test "a comparison is open only if it could go either way" {
  others = [span(0.0, 0.5), span(0.0, 1.0), span(1.5, 3.0), span(2.0, 3.0)]
  expect others.map(other => span(1.0, 2.0).exceeds(other)) == [true, none, none, false]
}
