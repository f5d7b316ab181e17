// Draws the wall, which stands just outside its inside measurements.
import ./path
import ./plane { Spot, side_length }
import ./wall { Wall }

const thickness = 36.0

// No tile can be this far from the center.
const horizon = 5_000_000.0

// The bottom right corner of the box that fits round a line `margin` outside the wall's inner face.
fn reach(wall: Wall, margin: F64) -> Spot? {
  (across, down) = match wall {
    :unwalled => return none
    :round(width) => (width, width)
    :oblong(width, height) => (width, height)
  }

  Spot { x: F64(across), y: F64(down) } * (side_length / 2.0) + margin
}

// Two corners of the box that fits round all of the wall, if there is one.
pub fn extent(wall: Wall) -> List<Spot> {
  corner = reach(wall, thickness) else return []
  [-corner, corner]
}

pub fn outline(wall: Wall, margin: F64 = 0.0) -> Text {
  corner = reach(wall, margin) else return ""
  if wall is :round(_) { path.circle(corner.x) } else { path.box(-corner, corner) }
}

// Brick, with a coping of stone and a course of glazed tiles along the top.
pub view Masonry(wall: Wall) {
  if wall == :unwalled { return }

  line = outline(wall, margin: thickness / 2.0)

  <g class="wall" fill="none">
    <path d={line} stroke="#5a3524" stroke-width={thickness}/>
    <path d={line} stroke="#e3c79a" stroke-width={thickness - 6.0}/>
    <path d={line} stroke="#9c5d39" stroke-width={thickness - 6.0} stroke-dasharray="2 48"/>
    <path d={line} stroke="#9c2f3a" stroke-width="13"/>
    <path
      d={line}
      stroke="#f0b840"
      stroke-width="7"
      stroke-dasharray="0 25"
      stroke-linecap="round"
    />
  </g>
}

// Dims whatever is outside the wall.
pub view Veil(wall: Wall) {
  if wall == :unwalled { return }

  far = Spot { x: horizon, y: horizon }

  <path class="veil" d={path.box(-far, far) + outline(wall)} fill-rule="evenodd"/>
}

// Shows only what's inside the wall, and then the wall. No two on the page may share a `number`.
pub view CutOff(wall: Wall, number: Int, children: view()) {
  if wall == :unwalled {
    children()
  } else {
    <clipPath id="inside-{number}"><path d={outline(wall)}/></clipPath>
    <g clip-path="url(#inside-{number})">children()</g>
    <Masonry wall={wall}/>
  }
}
