// What grows in the stars.
import ./path
import ./pattern
import ./plane { Spot, direction, middle }
import ./star { Star }

table Bloom | petal: Literal | accent: Literal {
  rose      | "#ee5a7c"      | "#ffd9df"
  narcissus | "#fff6dc"      | "#ffb938"
  tulip     | "#ff7a4d"      | "#ffe08a"
  iris      | "#c9a6ff"      | "#fff6dc"
}

// The paths of one flower bed, drawn about its own middle.
data Planting { leaves: Text, rosette: Text, heart: Text, blossoms: Text, eyes: Text }

// Points spaced evenly round a circle. With no `shift`, they line up with the points of a star.
fn ring(count: Int, radius: F64, shift: F64 = 0.0) -> List<Spot> {
  List.filled_by(count, i => direction((F64(i) + shift) * 10.0 / F64(count)) * radius)
}

fn whorl(tips: [Spot], stem_share: F64, fullness: F64) -> Text {
  tips.map(tip => path.leaf(tip * stem_share, tip, fullness)).join("")
}

fn blossoms(centers: [Spot], radius: F64) -> Text {
  path.dots(centers.flat_map(center => {
    ring(5, radius).map(petal => center + petal.rotate(center.normalize_or_zero()))
  }))
}

const large_planting = Planting {
  leaves: whorl(ring(10, 66.0, shift: 0.5), 0.4, 0.5) + whorl(ring(10, 95.0), 0.76, 0.6),
  rosette: whorl(ring(10, 43.0), 0.0, 0.46),
  heart: whorl(ring(10, 24.0, shift: 0.5), 0.0, 0.46)
    + whorl(ring(10, 80.0, shift: 0.5), 0.87, 0.8),
  blossoms: blossoms(ring(10, 67.0), 7.0),
  eyes: path.dots(ring(10, 67.0) + ring(5, 3.0)),
}

const small_planting = Planting {
  leaves: whorl(ring(5, 47.0), 0.2, 0.42),
  rosette: whorl(ring(5, 27.0, shift: 0.5), 0.0, 0.85),
  heart: whorl(ring(5, 15.0), 0.0, 0.7),
  blossoms: "",
  eyes: path.dots([Spot.zero()]),
}

// Stars that are equally far from the middle get the same flower, which keeps a symmetry whole.
fn bloom_at(center: Spot) -> Bloom {
  Bloom.all[(center.length() / 97.0).to_int_clamped(0, 1_000_000) % Bloom.all.size]
}

pub view StarPlot(star: Star) {
  outline = pattern.star_outline(star.tile)
  center = pattern.center(star.tile)

  if star.is_flower_bed {
    planting = if star.tile.kind == :decagon { large_planting } else { small_planting }
    <path class="bed" d={path.polygon(outline)} fill="#17513b"/>
    <g transform={path.placement(center, outline[0] - center)}>
      <Flowers planting={planting} bloom={bloom_at(center)}/>
    </g>
  } else {
    <path class="soil" d={path.polygon(outline)} fill="#6b4530"/>
    <path class="seedlings" d={seedlings(star, center)} fill="#8dbb5e"/>
  }
}

// A bare star puts out a leaf toward each of its neighbors, to show how near it is to flowering.
fn seedlings(star: Star, center: Spot) -> Text {
  var leaves = ""
  for i, side in star.tile.sides {
    if star.has_neighbor[i] {
      leaves.add(path.leaf(center.mix(middle(side), 0.08), center.mix(middle(side), 0.4), 0.36))
    }
  }

  leaves
}

view Flowers(planting: Planting, bloom: Bloom) {
  <g class="flowers" stroke-linecap="round">
    <path d={planting.leaves} fill="#4c9a5a"/>
    <path d={planting.rosette} fill={bloom.petal} stroke="#17513b" stroke-width="1.2"/>
    <path d={planting.heart} fill={bloom.accent}/>
    <path d={planting.blossoms} stroke={bloom.petal} stroke-width="9"/>
    <path d={planting.eyes} stroke="#f2b12e" stroke-width="7.5"/>
  </g>
}
