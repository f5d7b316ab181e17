// The dialog in which to choose a new courtyard.
import ./commands
import ./design { Design }
import ./garden { Thumbnail }
import ./keeping
import ./plan
import ./saving { OpenDrawing }
import ./sheet { Sheet }
import ./shelf

pub view Gallery() {
  <Sheet title="Start a new courtyard">
    <p class="muted">
      "It takes the place of the one you have. The last {shelf.most_kept} of your own are kept here."
    </p>
    <div class="choices">
      for choice in Design.all {
        <button type="button" class="plain choice" on.click={commands.run(:start(choice))}>
          <Thumbnail tiles={choice.courtyard().tiles}/>
          <strong>{choice.title}</strong>
        </button>
      }
    </div>
    <OpenDrawing/>
    if not keeping.earlier.plans.is_empty() {
      <h3>"Your earlier courtyards"</h3>
      <div class="choices earlier">
        for i, text in keeping.earlier.plans key text {
          <EarlierCourtyard text={text} number={i + 1}/>
        }
      </div>
    }
  </Sheet>
}

view EarlierCourtyard(text: Str, number: Int) {
  // Another version of the page may have saved a plan that this one can't read.
  courtyard = plan.read(text) else return
  repeat = keeping.earlier.repeats.get(text)

  <button type="button" class="plain choice" on.click={commands.reopen(courtyard, repeat)}>
    <Thumbnail tiles={courtyard.tiles} wall={courtyard.wall} number={number}/>
    <strong>{courtyard.tiles.size.with_noun("piece", "pieces")}</strong>
  </button>
}
