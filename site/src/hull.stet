// Convex shapes, and the exact test of whether two overlap. Two convex shapes are apart just when a
// line parallel to one of their sides runs between them, and here every side lies along one of five
// axes.
import ./geometry {
  has_gap_between, has_line_between, is_in_exact_range, lies_before, lies_clear_before,
}
import ./point { Heading, Point }

part proofs/hull

const axis_count = 5

// The least and the greatest offset of a shape's corners from an axis.
data Span { low: Int, high: Int }

spec fn is_span_of(span: Span, corners: [Point], axis: Heading) -> Bool {
  (every corner in corners { span.low <= corner.offset(axis) <= span.high })
    and (any corner in corners { corner.offset(axis) == span.low })
    and (any corner in corners { corner.offset(axis) == span.high })
}

fn span_of(corners: [Point], axis: Heading) -> Span {
  require corners.size > 0
  claim is_span_of(result, corners, axis)

  first = corners[0].offset(axis)
  var span = Span { low: first, high: first }
  for corner in corners {
    offset = corner.offset(axis)
    span = Span { low: min(span.low, offset), high: max(span.high, offset) }
  }

  span
}

pub type Hull { pub readonly corners: List<Point>, spans: List<Span> }
  claim @spans.size == axis_count
  claim every axis in 0..axis_count { is_span_of(@spans[axis], @corners, axis) }

pub fn Hull.new(corners: [Point]) -> Hull {
  require corners.size > 0
  claim result.corners == corners

  Hull { corners, spans: List.filled_by(axis_count, axis => span_of(corners, axis)) }
}

pub spec fn Hull.is_exact(self) -> Bool {
  every corner in @corners { is_in_exact_range(corner) }
}

pub fn Hull.overlaps(self, other: Hull) -> Bool {
  claim if @is_exact() and other.is_exact() {
    result == not has_line_between(@corners, other.corners)
  }

  proof if @is_exact() and other.is_exact() {
    all_spans_are_exact(self, other)
    all_spans_are_exact(other, self)
  }

  for axis in 0..axis_count {
    if @spans[axis].high <= other.spans[axis].low { return false }
    if other.spans[axis].high <= @spans[axis].low { return false }
  }

  true
}

// Whether the two have any point in common, even on their outlines.
pub fn Hull.touches(self, other: Hull) -> Bool {
  claim if @is_exact() and other.is_exact() {
    result == not has_gap_between(@corners, other.corners)
  }

  proof if @is_exact() and other.is_exact() {
    all_spans_are_exact(self, other)
    all_spans_are_exact(other, self)
  }

  for axis in 0..axis_count {
    if @spans[axis].high < other.spans[axis].low { return false }
    if other.spans[axis].high < @spans[axis].low { return false }
  }

  true
}
