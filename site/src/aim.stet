// Where on the ground the player is aiming, and who has the aim.
import ./plane { Spot }

// An aim that the arrows or a tap set is pinned, and stays on its place. A mouse's follows the
// view, and goes when the mouse leaves. A pen hovers as a mouse does, so its tap pins over its own
// aim, which it has back once the pin has gone.
type Holder = nobody | mouse | pin | pin_over_mouse

pub type Cause =
  | hover        // A mouse or a pen has moved to the place, or clicked there.
  | finger_drag  // A finger is carrying a piece from the tray.
  | tap
  | arrows
  | zoom
  | mouse_leaving
  | unpinning  // The aim has been used or put down, or the Pivot tool has chosen.

// Being left over the ground by a dialog isn't a cause, so it doesn't give the mouse the aim.
table holder_after(cause: Cause, holder: Holder) -> Holder {
  :hover                  | _                         => :mouse
  :finger_drag            | _                         => :nobody
  :tap                    | :mouse or :pin_over_mouse => :pin_over_mouse
  :tap or :arrows         | _                         => :pin
  :zoom or :mouse_leaving | :pin or :pin_over_mouse   => :pin
  :zoom                   | _                         => :mouse
  :unpinning              | :mouse or :pin_over_mouse => :mouse
  _                       | _                         => :nobody
}

var holder = Holder.nobody

pub var target: Spot? = none

// The arrows go on from here.
pub var last_target: Spot? = none

// Where the mouse is in the window, while it's over the ground or carries a piece.
pub var mouse: Spot? = none

pub live is_free = @holder == :nobody
pub live is_pinned = @holder is :pin | :pin_over_mouse
pub live is_under_mouse = @holder == :mouse and @mouse is not none

// For a cause that doesn't move the target.
pub fn note(cause: Cause) { @holder = holder_after(cause, @holder) }

// Only hand.stet calls this, since what's in hand has to follow.
pub fn move_to(spot: Spot?, cause: Cause) {
  @target = spot
  if spot is not none { @last_target = spot }
  note(cause)
}

pub fn locate_mouse(place: Spot?) { @mouse = place }
