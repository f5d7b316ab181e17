// Steps and questions that the page tests share.
import test_tabs { BrowserTab, css, open_tab }

pub const ground = css("#ground")

pub fn click_at(tab: BrowserTab, x: F64, y: F64) {
  tab.point_at(ground, x, y)
  tab.pointer_down()
  tab.pointer_up()
}

pub fn click_each(tab: BrowserTab, buttons: [Str]) {
  for button in buttons { tab.click(button) }
}

pub fn press_each(tab: BrowserTab, keys: Str) {
  for key in keys.words() { tab.press(key) }
}

pub fn advice(tab: BrowserTab) -> Text { tab.texts(css(".advice")).join("") }

pub fn totals(tab: BrowserTab) -> Text { tab.texts(css(".totals li")).join(", ") }

pub fn pieces(tab: BrowserTab) -> Text { tab.texts(css(".of-pieces")).join("") }

pub fn view_box(tab: BrowserTab) -> List<F64> {
  (tab.attribute(ground, "viewBox") else "").words().list().filter_map(word => word.to_float())
}

pub fn start(design: Str) -> BrowserTab {
  tab = open_tab("/")
  tab.set_reduced_motion(true)
  tab.click("New")
  tab.click(design)
  tab
}

// The Lone star's decagon, and rhombuses that are far from it and lower down.
pub fn crowded_plan(rhombuses: Int) -> Text {
  far_off = List.filled_by(rhombuses, i => "r0:{20 + i % 25},0,{i / 25},0")
  "\"d0:0,-1,0,-1 {far_off.join(" ")}\""
}
