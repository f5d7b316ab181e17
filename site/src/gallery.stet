// The dialog in which to choose a new courtyard.
import ./commands
import ./design { Design }
import ./garden { Thumbnail }
import ./saving { OpenDrawing }
import ./sheet { Sheet }

pub view Gallery() {
  <Sheet title="Start a new courtyard">
    <p class="muted">"It takes the place of the one you have. Undo brings that back."</p>
    <div class="choices">
      for choice in Design.all {
        <button type="button" class="plain choice" on.click={commands.run(:start(choice))}>
          <Thumbnail tiles={choice.courtyard().tiles}/>
          <strong>{choice.title}</strong>
        </button>
      }
    </div>
    <OpenDrawing/>
  </Sheet>
}
