// Courtyard of Woven Stars: a garden that's laid from the five girih tiles.
import widgets/tooltips
import ./advice { Advice }
import ./board { Board }
import ./toolbar { Toolbar }
import ./tray { Tray }

view Page() {
  <div class="app dark">
    <h1><small>"Courtyard of "</small>"Woven Stars"</h1>
    <Toolbar/>
    <Tray/>
    <main>
      <Board/>
      <footer><Advice/></footer>
    </main>
    <tooltips.Tooltips/>
  </div>
}
