import ./design { Design }
import ./frame { Frame }
import ./garden { Garden }
import ./picture { Picture }

view Page() {
  tiles = Design.rose_court.courtyard().tiles

  <main>
    <svg viewBox={Frame.around(tiles, 60.0).view_box()} role="img" aria-label="The courtyard">
      <Garden picture={Picture(tiles)}/>
    </svg>
  </main>
}
