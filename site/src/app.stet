// Courtyard of Woven Stars: a garden that's laid from the five girih tiles.
import widgets/shortcuts
import widgets/toasts
import widgets/tooltips
import ./advice { Advice }
import ./board { Board }
import ./commands
import ./echoes
import ./gallery { Gallery }
import ./help { Help }
import ./puzzling { PuzzleList }
import ./saving { Easel }
import ./toolbar { Toolbar }
import ./tray { Tray }
import ./walling { WallSheet }

view Page() {
  var listener = shortcuts.Listener()

  <div
    class="app dark"
    on.mount={echoes.listen()}
    on.keydown={
      if @listener.press(event, commands.heard_keys) is some(command) { commands.run(command) }
    }
  >
    <h1><small>"Courtyard of "</small>"Woven Stars"</h1>
    <Toolbar/>
    <Tray/>
    <main>
      <Board/>
      <footer><Advice/></footer>
    </main>
    if commands.open_sheet is some(sheet) {
      match sheet {
        :help => <Help/>
        :gallery => <Gallery/>
        :puzzles => <PuzzleList/>
        :wall => <WallSheet/>
      }
    }
    <Easel/>
    <toasts.ToastList/>
    <tooltips.Tooltips/>
  </div>
}
