// Saves the courtyard as a drawing, and opens one again.
import browser
import uploads
import widgets/toasts
import ./commands
import ./drawing
import ./yard

pub action save_drawing() {
  skip if running

  await next_draw()
  svg = document.query_selector("#easel svg") else panic("the easel isn't on the page")
  Files.download(
    Files.from_bytes("courtyard.svg", "image/svg+xml", XMLSerializer().serialize_to_string(svg))
  )
}

// The drawing is made here, out of sight, by the same views that draw the board.
pub view Easel() {
  if save_drawing.running {
    <div id="easel" hidden><drawing.Drawing courtyard={yard.court}/></div>
  }
}

action open_drawing(file: File) {
  restart if running

  text = await Files.read_text(file)
  courtyard = drawing.read(text else "")
    else return toasts.show("That isn't a drawing that was saved here.", kind: :error)
  commands.reopen(courtyard, none)
}

pub view OpenDrawing() {
  <div class="row">
    <uploads.FileButton
      accept=".svg"
      multiple={false}
      on.files={if value.first() is some(file) { open_drawing(file) }}
    >
      "Open a saved drawing"
    </uploads.FileButton>
  </div>
}
