// The widest courtyard is about six million units across.
type Span = Int where 400 <= it <= 7_000_000
type Percent = Int where 1 <= it <= 1000

test "a zoom never goes the wrong way, nor farther than it was asked to" (
  span: Span,
  percent: Percent,
) {
  frame = Frame { center: Spot.zero(), size: Spot { x: F64(span), y: 400.0 } }

  // A drag is a zoom by 1.
  for factor in [1.0, F64(percent) / 100.0] {
    (before, asked) = (F64(span), F64(span) / factor)
    expect min(before, asked) - 1e-6 <= frame.zoomed(factor).size.x <= max(before, asked) + 1e-6
  }
}
