// The ground that the courtyard is laid on.
import extra/zoomable/buttons
import ./camera
import ./garden { Garden }
import ./hand
import ./life { Life }
import ./masonry { Masonry, Veil }
import ./pointing
import ./preview { Preview }
import ./scene
import ./yard

// The garden has a layer to itself, so that it isn't painted again as things move over it.
pub view Board() {
  <div class="board">
    <svg id="garden" viewBox={camera.shown.view_box()} aria-hidden="true">
      <Garden picture={scene.drawn}/>
      <Veil wall={yard.wall}/>
      <Masonry wall={yard.wall}/>
    </svg>
    <svg viewBox={camera.shown.view_box()} aria-hidden="true">
      for channel in scene.drawn.channels { <path class="gush" d={channel.line} pathLength="100"/> }
      <Life/>
    </svg>
    <svg
      id="ground"
      viewBox={camera.shown.view_box()}
      role="application"
      aria-label="The courtyard"
      tabindex="0"
      on.keydown.enter={if not event.repeat { hand.use() }}
      on.pointerenter={pointing.locate(event)}
      on.pointerdown={pointing.press(event)}
      on.pointermove={pointing.move(event)}
      on.pointerup={pointing.release(event)}
      on.pointercancel={pointing.cancel(event)}
      on.pointerleave={pointing.leave()}
      on.wheel.prevent={pointing.wheel(event)}
      on.contextmenu={event.prevent_default()}
    >
      <Preview/>
    </svg>
    // `can_zoom_out` also enables "Show all", which is needed most at the farthest zoom.
    <buttons.Buttons
      can_zoom_in={camera.shown.can_zoom_in()}
      can_zoom_out={true}
      on.zoom={if value == 0.0 { camera.show_all() } else { camera.zoom(value.sqrt()) }}
    />
  </div>
}
