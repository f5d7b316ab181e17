// The Trace tool, and what the advice says with it in hand.
import test_tabs { BrowserTab, css, open_tab, wait }
import ./design { Design }
import ./pattern
import ./playing { advice, click_at, click_each, ground, let_pave_finish, pieces, set_span }
import ./ribbon

with test_tabs

test "tracing a ribbon tells whether it's closed, and counts its crossings" {
  tab = playing.start("Lone star")
  for (piece, x, y) in [("Pentagon", 0.0, -220.0), ("Long hexagon", 70.0, -310.0)] {
    tab.click(piece)
    click_at(tab, x, y)
  }

  tab.click("Trace")
  click_at(tab, 0.0, -265.0)
  expect advice(tab) == "Closed, so it holds water. Crossings: 10 over, 10 under."
  expect tab.count(css(".traced.wet")) == 1 and pieces(tab) == "21 pieces"
  tab.point_at(ground, 0.0, -95.0)
  expect advice(tab) == "Open, so it's a path. Crossings: 4 over, 4 under."
}

// This is one of the Rose court's ribbons that a Round wall of 11 cuts.
fn point_at_outer_ribbon(tab: BrowserTab) {
  ribbons = ribbon.weave(Design.rose_court.courtyard().tiles)
  outer = ribbons.filter(it => it.is_loop() and not it.holds_water(:round(11)))
  bend = pattern.course(outer[0])[1]
  tab.point_at(ground, bend.x, bend.y)
}

fn open_tracing() -> BrowserTab {
  tab = open_tab("/")
  tab.set_reduced_motion(true)
  click_each(tab, ["Trace", "Round"])
  tab
}

test "Trace describes a ribbon after the wall has been changed, or a size refused" {
  set_time_limit(120s)
  tab = open_tracing()
  for (width, said) in [
    ("11", "5 ribbons ran dry."),
    ("3", "A wall's size is a whole number from 4 to 30."),
  ] {
    set_span(tab, "Width", width)
    expect advice(tab) == said
    point_at_outer_ribbon(tab)
    expect advice(tab) == "Not all inside the wall, so it's a path. Crossings: 18 over, 18 under."
  }
}

test "Trace describes a ribbon after Pave" {
  set_time_limit(120s)
  tab = open_tracing()
  tab.click("Pave")
  let_pave_finish()
  point_at_outer_ribbon(tab)
  expect advice(tab) == "Closed, so it holds water. Crossings: 18 over, 18 under."
}

type Message = of_the_wall | of_a_size | paving | paved | of_dead_ends
type Aim = mouse | unmoved_click | arrows | finger

// Returns some of the message's words.
fn bring_about(tab: BrowserTab, message: Message) -> Text {
  match message {
    :of_the_wall => set_span(tab, "Width", "4")
    :of_a_size => set_span(tab, "Width", "3")
    :paving | :paved | :of_dead_ends => tab.press("p")
  }

  if message == :paved { let_pave_finish() }
  tab.focus(ground)
  match message {
    :of_the_wall => "ran dry"
    :of_a_size => "whole number"
    :paving => "Paving…"
    :paved => "pieces laid"
    :of_dead_ends => "No piece fits"
  }
}

test "whatever the advice last said, aiming at a ribbon in any way describes it" {
  set_time_limit(120s)
  message = each(Message.all)
  tab = if message == :of_dead_ends {
    playing.open_walled(:lace_fountain, :round(20))
  } else {
    playing.open_walled(:rose_court, :round(13))
  }

  tab.click("Trace")
  for aim in Aim.all {
    tab.point_at(ground, 0.0, -95.0)
    words = bring_about(tab, message)
    expect advice(tab).contains(words)
    match aim {
      :mouse => tab.point_at(ground, 0.0, 95.0)
      :unmoved_click => playing.click_unmoved(tab)
      :arrows => tab.press("up")
      :finger => playing.tap_at(tab, 0.0, 95.0)
    }

    expect tab.count(css(".traced")) == 1 and advice(tab).contains("Crossings: ")
    wait(1s)
    tab.press("ctrl+z")
  }
}
