// What the toolbar's buttons do.
import ./camera
import ./hand
import ./yard

pub type Command = undo | redo

pub fn run(command: Command) {
  match command {
    :undo => change_history(() => yard.undo())
    :redo => change_history(() => yard.redo())
  }
}

fn change_history(step: fn()) {
  step()
  hand.rest()
  camera.make_room()
}
