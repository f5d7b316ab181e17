// The controls for the wall, and how near the courtyard is to being finished.
import icons { Icon }
import ./commands
import ./hand
import ./message
import ./paving
import ./scene
import ./sheet { Sheet }
import ./wall { Span, Wall, greatest_span, least_span }
import ./yard

// A wall has these until the player gives it others.
const first_width = 20
const first_height = 14

const not_a_size = "A wall's size is a whole number from {least_span} to {greatest_span}."

// A phone has no room for the settings, and shows the button in their place.
pub view Walling() {
  <section class="walling">
    <h2>"Wall"</h2>
    <WallSettings/>
    <button class="to-settings" on.click={commands.run(:open(:wall))}>
      <Icon name={icons.brick_wall}/>"Wall"
    </button>
    if yard.wall != :unwalled {
      <button
        class="pave"
        disabled={not scene.can_pave}
        aria-busy={paving.pave.running}
        on.click={commands.run(:pave)}
      >
        "Pave"
      </button>
      <p class="standing" class.finished={scene.is_finished} role="status">
        if scene.is_finished {
          "Finished"
        } else {
          {scene.dead_ends.size.with_noun("dead end", "dead ends")}
        }
      </p>
    }
  </section>
}

pub view WallSheet() {
  <Sheet title="Wall">
    <WallSettings/>
    <p class="muted">
      "Sizes are inside measurements, in sides of a piece, from {least_span} to {greatest_span}."
    </p>
  </Sheet>
}

view WallSettings() {
  (width, height) = match yard.wall {
    :unwalled => (first_width, first_height)
    :round(across) => (across, first_height)
    :oblong(across, down) => (across, down)
  }

  <div class="wall-settings">
    <div class="segmented" role="group" aria-label="Shape of the wall">
      <ShapeButton label="None" wall={:unwalled}/>
      <ShapeButton label="Round" wall={:round(width)}/>
      <ShapeButton label="Oblong" wall={:oblong(width, height)}/>
    </div>
    <div class="spans">
      if yard.wall is :round(_) {
        <SpanField label="Width" span={width} on.set={hand.set_wall(:round(value))}/>
      } else if yard.wall is :oblong(_, _) {
        <SpanField label="Width" span={width} on.set={hand.set_wall(:oblong(value, height))}/>
        <SpanField label="Height" span={height} on.set={hand.set_wall(:oblong(width, value))}/>
      }
    </div>
  </div>
}

view ShapeButton(label: Str, wall: Wall) {
  <button type="button" aria-pressed={yard.wall == wall} on.click={hand.set_wall(wall)}>
    {label}
  </button>
}

// It goes back to `span` if what's typed is turned down.
view SpanField(label: Str, span: Span, on.set: Span) {
  fn enter(typed: Str) {
    size = typed.to_int() else return message.refuse(:courtyard, not_a_size)
    on.set(Span.of(size) else return message.refuse(:courtyard, not_a_size))
  }

  <label>
    {label}
    <input
      type="number"
      min={least_span}
      max={greatest_span}
      value="{span}"
      on.change={enter(value)}
    />
  </label>
}
