// Shows, over the garden, the dead ends, the pivot and what the hand is aimed at.
import ./fitting { Move }
import ./garden { Garden }
import ./hand
import ./path
import ./picture { Picture, crossings_at, line_of, outlines_of }
import ./pivot { Pivot, parts }
import ./plane { Spot, middle, spot }
import ./point { Side }
import ./ribbon { Ribbon }
import ./scene
import ./symmetry { Symmetry }
import ./yard

pub view Preview() {
  if not scene.dead_ends.is_empty() { <DeadEnds sides={scene.dead_ends}/> }
  if hand.hint is some(hint) { <path class="hinted" d={outlines_of([hint.tile])}/> }
  if hand.move is some(move) { <Ghost move={move}/> }
  for line in hand.would_fill.map(line_of) { <path class="would-fill" d={line}/> }
  if not hand.to_lift.is_empty() { <path class="to-lift" d={outlines_of(hand.to_lift)}/> }
  if hand.traced is some(traced) { <Traced ribbon={traced}/> }
  if hand.to_pivot_on is some(tile) { <path class="to-pivot-on" d={outlines_of([tile])}/> }
  if hand.held == :pivot or yard.repeat != Symmetry {} { <PivotMark pivot={yard.pivot}/> }
}

// Its rings are strokes, which keep their size on the screen at any zoom.
view PivotMark(pivot: Pivot) {
  dot = path.dots([Spot.zero()])

  <g class="pivot-mark" transform="translate({path.pair(spot(pivot.sixtieths) / F64(parts))})">
    <path class="casing" d={dot}/><path class="ring" d={dot}/><path class="gap" d={dot}/>
    <path class="pin" d={dot}/>
  </g>
}

view DeadEnds(sides: [Side]) {
  lines = sides.map(side => path.line([spot(side.from), spot(side.to())])).join("")

  <g class="dead-ends"><path class="casing" d={lines}/><path class="marks" d={lines}/></g>
}

view Ghost(move: Move) {
  if move.refusal is none {
    <g class="phantom"><Garden picture={Picture(move.tiles, yard.wall)}/></g>
    <path class="copy-outlines" d={outlines_of(move.tiles)}/>
  }
  <path
    class="piece-outline"
    class.refused={move.refusal is not none}
    d={outlines_of([move.piece])}
  />
}

view Traced(ribbon: Ribbon) {
  <g class="traced" class.wet={ribbon.holds_water(yard.wall)}>
    <path d={line_of(ribbon)}/>
    <path class="loose-ends" d={path.dots(ribbon.loose_ends().map(end => middle(end.side)))}/>
    <path class="underpasses" d={path.dots(crossings_at(:under, [ribbon]).map(ray => ray.from))}/>
  </g>
}
