import widgets/shortcuts
import ./commands
import ./sheet { Sheet }

pub view Help() {
  <Sheet title="How to play">
    <p>
      "Persian builders drew their strapwork, called girih, with five tiles. "
      "Lay them edge to edge, and the lines on them run on across every seam."
    </p>
    <ul class="legend">
      <li class="of-water">"A ribbon that closes on itself fills with water."</li>
      <li class="of-beds">"A star flowers once its tile has a neighbor on every side."</li>
      <li class="of-paths">"A ribbon with loose ends stays a path, from gate to gate."</li>
    </ul>
    <p>
      "Choose a piece and click beside a free edge. On a touch screen, tap there, and then tap the piece. "
      "Drag to look around, and scroll or pinch to zoom. Ribbons close far more easily with Repeat and Mirror on."
    </p>
    <p>
      "Repeat and Mirror go round the pivot, which starts at the center. "
      "Take the Pivot tool and choose any piece to move it to that piece's middle. Choose the same piece again, or bare ground, to put it back. "
      "Only the turns and reflections that suit that piece can join up, such as ×5 for a pentagon or ×2 for a long hexagon, so other copies are left out. "
      "The wall and Pave always keep to the center."
    </p>
    <p>
      "Give the courtyard a Round or Oblong wall, from 4 to 30 sides of a piece across, and it's finished once no bare ground is left inside. "
      "The wall helps to enclose a star, but a ribbon that touches it stays a path. "
      "A side that no piece fits is a dead end, and is marked in red, so lift a piece beside it. "
      "Pave lays all the rest in one move, and keeps your pieces and their symmetry."
    </p>
    <p>
      "With a keyboard, aim by the arrows, and press Enter to lay, lift or move the pivot. "
      "W opens the wall's settings, where you can type a size and press Enter."
    </p>
    <shortcuts.Sheet commands={commands.keys}/>
  </Sheet>
}
