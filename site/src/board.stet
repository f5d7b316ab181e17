// The ground that the courtyard is laid on.
import extra/zoomable/buttons
import ./camera
import ./fitting { Move }
import ./garden { Garden }
import ./hand
import ./picture { Picture, outlines_of }
import ./pointing
import ./yard

// The garden has a layer to itself, so that it isn't painted again as things move over it.
pub view Board() {
  <div class="board">
    <svg id="garden" viewBox={camera.shown.view_box()} aria-hidden="true">
      <Garden picture={yard.drawn}/>
    </svg>
    <svg
      id="ground"
      viewBox={camera.shown.view_box()}
      role="application"
      aria-label="The courtyard"
      tabindex="0"
      on.keydown.enter={hand.use()}
      on.pointerdown={pointing.press(event)}
      on.pointermove={pointing.move(event)}
      on.pointerup={pointing.release(event)}
      on.pointercancel={pointing.cancel(event)}
      on.pointerleave={pointing.leave()}
      on.wheel.prevent={pointing.wheel(event)}
      on.contextmenu={event.prevent_default()}
    >
      if hand.move is some(move) { <Ghost move={move}/> }
      if not hand.to_lift.is_empty() { <path class="to-lift" d={outlines_of(hand.to_lift)}/> }
    </svg>
    <buttons.Buttons
      can_zoom_in={camera.shown.can_zoom_in()}
      can_zoom_out={camera.shown.can_zoom_out()}
      on.zoom={if value == 0.0 { camera.show_all() } else { camera.zoom(value.sqrt()) }}
    />
  </div>
}

view Ghost(move: Move) {
  if move.refusal is none {
    <g class="phantom"><Garden picture={Picture(move.tiles)}/></g>
    <path class="copy-outlines" d={outlines_of(move.tiles)}/>
  }
  <path
    class="piece-outline"
    class.refused={move.refusal is not none}
    d={outlines_of([move.piece])}
  />
}
