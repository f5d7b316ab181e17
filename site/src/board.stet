// The ground that the courtyard is laid on.
import ./fitting { Move }
import ./frame { Frame }
import ./garden { Garden }
import ./hand
import ./picture { Picture, outlines_of }
import ./plane { Spot }
import ./yard

live shown = Frame.around(yard.court.tiles, 200.0)

fn spot_under(event: PointerEvent) -> Spot {
  @shown.spot_at(Spot { x: event.x, y: event.y }, Spot { x: event.width, y: event.height })
}

// The garden has a layer to itself, so that it isn't painted again whenever something moves over
// it.
pub view Board() {
  <div class="board">
    <svg id="garden" viewBox={@shown.view_box()} aria-hidden="true">
      <Garden picture={yard.drawn}/>
    </svg>
    <svg
      id="ground"
      viewBox={@shown.view_box()}
      role="application"
      aria-label="The courtyard"
      on.pointermove={hand.aim(spot_under(event))}
      on.pointerleave={hand.aim(none)}
      on.click={hand.use()}
      on.contextmenu.prevent={hand.turn()}
    >
      if hand.move is some(move) { <Ghost move={move}/> }
      if not hand.to_lift.is_empty() { <path class="to-lift" d={outlines_of(hand.to_lift)}/> }
    </svg>
  </div>
}

view Ghost(move: Move) {
  if move.refusal is none {
    <g class="phantom"><Garden picture={Picture(move.tiles)}/></g>
    <path class="copy-outlines" d={outlines_of(move.tiles)}/>
  }
  <path
    class="piece-outline"
    class.refused={move.refusal is not none}
    d={outlines_of([move.piece])}
  />
}
