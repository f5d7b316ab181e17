part of hull

// Comparing the ends of two spans compares the true heights of all their corners.
proof fn spans_are_exact(one: Hull, other: Hull, axis: Heading) {
  require one.is_exact(), other.is_exact(), axis < axis_count

  spec high = one.spans[axis].high
  spec low = other.spans[axis].low
  claim lies_before(one.corners, other.corners, axis) == (high <= low)
  claim lies_clear_before(one.corners, other.corners, axis) == (high < low)
}

proof fn all_spans_are_exact(one: Hull, other: Hull) {
  require one.is_exact(), other.is_exact()
  claim every axis in 0..axis_count {
    lies_before(one.corners, other.corners, axis) == (one.spans[axis].high <= other.spans[axis].low)
      and lies_clear_before(one.corners, other.corners, axis)
        == (one.spans[axis].high < other.spans[axis].low)
  } by {
    spans_are_exact(one, other, axis)
  }
}
