// This model keeps the two facts that a Holder stands for.
test "the mouse has the aim just when it took it last, and no pin is over it" (
  causes: List<Cause>,
) {
  var current = Holder.nobody, has_mouse = false, has_pin = false
  for cause in causes {
    current = holder_after(cause, current)
    match cause {
      :hover => (has_mouse, has_pin) = (true, false)
      :finger_drag => (has_mouse, has_pin) = (false, false)
      :tap => has_pin = true
      :arrows => (has_mouse, has_pin) = (false, true)
      :zoom => has_mouse = not has_pin
      :mouse_leaving => has_mouse = false
      :unpinning => has_pin = false
    }

    expect (current is :pin | :pin_over_mouse) == has_pin
    expect (current == :mouse) == (has_mouse and not has_pin)
  }
}
