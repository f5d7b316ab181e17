// What the keys and the toolbar's buttons do.
import widgets/shortcuts
import ./aim
import ./camera
import ./courtyard { Courtyard }
import ./design { Design }
import ./hand { Tool }
import ./paving
import ./puzzle { Puzzle }
import ./saving
import ./stops { Arrow }
import ./symmetry { Symmetry }
import ./yard

pub type Sheet = help | gallery | puzzles | wall

pub type Command =
  | pick_up(Tool)
  | step(Arrow)
  | turn
  | pave
  | put_down
  | undo
  | redo
  | zoom(F64)
  | show_all
  | open(Sheet)
  | start(Design)
  | attempt(Puzzle)
  | go_home
  | save

const zoom_step = 1.4

pub const keys: List<shortcuts.Command<Command>> = [
  shortcut("1", "Decagon", :pick_up(:piece(:decagon))),
  shortcut("2", "Pentagon", :pick_up(:piece(:pentagon))),
  shortcut("3", "Bow tie", :pick_up(:piece(:bow_tie))),
  shortcut("4", "Rhombus", :pick_up(:piece(:rhombus))),
  shortcut("5", "Long hexagon", :pick_up(:piece(:hexagon))),
  shortcut("l", "Lift", :pick_up(:lift)),
  shortcut("t", "Trace", :pick_up(:trace)),
  shortcut("v", "Pivot", :pick_up(:pivot)),
  shortcut("r", "Turn the piece", :turn),
  shortcut("w", "Wall", :open(:wall)),
  shortcut("p", "Pave", :pave),
  shortcut("escape", "Stop aiming", :put_down),
  shortcut("left", "Aim left", :step(:left)),
  shortcut("right", "Aim right", :step(:right)),
  shortcut("up", "Aim up", :step(:up)),
  shortcut("down", "Aim down", :step(:down)),
  shortcut("mod+z", "Undo", :undo),
  shortcut("mod+shift+z", "Redo", :redo),
  shortcut("plus", "Zoom in", :zoom(zoom_step)),
  shortcut("-", "Zoom out", :zoom(1.0 / zoom_step)),
  shortcut("0", "Show all", :show_all),
  shortcut("mod+s", "Save drawing", :save),
  shortcut("?", "How to play", :open(:help)),
]

// On most keyboards + is typed with Shift, which makes it another shortcut to the listener.
pub const heard_keys = keys + [shortcut("shift+plus", "Zoom in", :zoom(zoom_step))]

fn shortcut(chord: shortcuts.Keys, label: Str, id: Command) -> shortcuts.Command<Command> {
  shortcuts.Command { id, label, keys: chord }
}

pub var open_sheet: Sheet? = none

pub fn close_sheet() { @open_sheet = none }

pub fn run(command: Command) {
  match command {
    :pick_up(:pivot) if yard.site is not none => {}  // A puzzle has no repeats.
    :pick_up(tool) => hand.pick_up(tool)
    :step(arrow) => {
      // The ground takes the focus, so that Enter goes to it and not to the last button pressed.
      Window.focus("ground")
      hand.step(arrow)
    }
    :turn => hand.turn()
    :pave => paving.pave()
    :put_down => hand.rest()
    :undo => change_history(() => yard.undo())
    :redo => change_history(() => yard.redo())
    :zoom(factor) => change_view(() => camera.zoom(factor))
    :show_all => change_view(() => camera.show_all())
    :open(:wall) if yard.site is not none => {}  // A puzzle offers no wall.
    :open(sheet) => @open_sheet = sheet
    :start(design) => start(design)
    :attempt(choice) => attempt(choice)
    :go_home => go_home()
    :save => saving.save_drawing()
  }
}

fn start(design: Design) {
  yard.start_over(design.courtyard(), design.symmetry())
  arrive()
}

pub fn reopen(courtyard: Courtyard, repeat: Symmetry?) {
  yard.start_over(courtyard, repeat)
  arrive()
}

fn attempt(choice: Puzzle) {
  yard.attempt(choice)
  hand.pick_up_any_piece()
  arrive()
}

fn go_home() {
  yard.go_home()
  arrive()
}

// Call this once a different courtyard has taken the place of the last.
fn arrive() {
  close_sheet()
  hand.rest()
  camera.show_all()
}

fn change_view(step: fn()) {
  aim.note(:zoom)
  step()
}

fn change_history(step: fn()) {
  step()
  settle()
}

task follow_outside_changes {
  restart on yard.outside_changes

  settle()
}

fn settle() {
  hand.rest()
  camera.make_room()
}
