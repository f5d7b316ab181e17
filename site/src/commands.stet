// What the toolbar's buttons do.
import ./hand
import ./yard

pub type Command = undo | redo

pub fn run(command: Command) {
  match command {
    :undo => {
      yard.undo()
      hand.rest()
    }
    :redo => {
      yard.redo()
      hand.rest()
    }
  }
}
