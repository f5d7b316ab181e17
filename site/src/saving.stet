// Saves the courtyard as a drawing, and opens one again.
import browser
import widgets/toasts
import ./commands
import ./drawing
import ./yard

pub action save_drawing() {
  skip if running

  await next_draw()
  svg = document.query_selector("#easel svg") else panic("the easel isn't on the page")
  Files.download(
    Files.from_bytes("courtyard.svg", "image/svg+xml", XMLSerializer().serialize_to_string(svg))
  )
}

// The drawing is made here, out of sight, by the same views that draw the board.
pub view Easel() {
  if save_drawing.running {
    <div id="easel" hidden><drawing.Drawing courtyard={yard.court}/></div>
  }
}

pub view OpenDrawing() {
  var files_read = 0

  action open(file: File) {
    restart if running

    text = await Files.read_text(file)

    // A new key replaces the field, so that the same file can be chosen again.
    @files_read += 1
    courtyard = drawing.read(text else "")
      else return toasts.show("That isn't a drawing that was saved here.", kind: :error)
    yard.start_over(courtyard)
    commands.arrive()
  }

  <label>
    "Or go on with a drawing that you saved"
    <input
      type="file"
      accept=".svg"
      key={@files_read}
      on.change={for file in event.files { open(file) }}
    />
  </label>
}
