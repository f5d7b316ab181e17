// Writes SVG paths and transforms.
import ./plane { Spot }

// Adding zero keeps a tiny negative number from printing as "-0".
pub fn number(value: F64) -> Text { (value.round_to(2) + 0.0).to_fixed(2) }

pub fn pair(point: Spot) -> Text { "{number(point.x)} {number(point.y)}" }

// A transform that moves the origin to `at`, and turns the x axis to `facing`.
pub fn placement(at: Spot, facing: Spot) -> Text {
  "translate({pair(at)}) rotate({number(facing.y.atan2(facing.x).to_degrees())})"
}

pub fn line(points: [Spot]) -> Text { "M" + points.map(pair).join("L") }

pub fn polygon(points: [Spot]) -> Text { line(points) + "Z" }

pub fn box(low: Spot, high: Spot) -> Text {
  polygon([low, Spot { x: high.x, y: low.y }, high, Spot { x: low.x, y: high.y }])
}

// A circle round the origin.
pub fn circle(radius: F64) -> Text {
  r = number(radius)
  "M{r} 0A{r} {r} 0 0 1 -{r} 0A{r} {r} 0 0 1 {r} 0Z"
}

// Each of these is drawn as a dot, by a stroke with round caps.
pub fn dots(points: [Spot]) -> Text { points.map(point => "M{pair(point)}h0.01").join("") }

// A pointed leaf or petal, whose `fullness` is its width as a share of its length.
pub fn leaf(stem: Spot, tip: Spot, fullness: F64) -> Text {
  (widest, bulge) = (stem.mix(tip, 0.6), (tip - stem).perpendicular() * fullness)
  "M{pair(stem)}Q{pair(widest + bulge)} {pair(tip)}Q{pair(widest - bulge)} {pair(stem)}Z"
}
