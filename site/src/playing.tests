// Steps and questions that the page tests share.
import json
import test_tabs { BrowserTab, css, open_tab, wait }
import ./courtyard { Courtyard }
import ./design { Design }
import ./plan
import ./plane { Spot }
import ./samples
import ./shelf { Shelf }
import ./survey
import ./symmetry { Symmetry }
import ./wall { Wall }

pub const ground = css("#ground")

// Places for the pivot's mark. The second is the middle of a decagon on top of the central one.
pub const at_center = "0.00 0.00"
pub const above = "0.00 -307.77"

pub fn click_at(tab: BrowserTab, x: F64, y: F64) {
  tab.point_at(ground, x, y)
  click_unmoved(tab)
}

// A step has to name what it points at, and an open dialog's backdrop fills the window.
fn topmost_at(tab: BrowserTab, pixel: Spot) -> (Text, Spot) {
  target = css(if tab.count(css("dialog")) > 0 { "dialog" } else { ".app" })
  box = tab.bounding_box(target)
  (target, pixel - Spot { x: box.x, y: box.y })
}

// These two take the window's pixels.
pub fn rest_mouse(tab: BrowserTab, pixel: Spot) {
  (target, at) = topmost_at(tab, pixel)
  tab.point_at(target, at.x, at.y)
}

pub fn tap_pixel(tab: BrowserTab, pixel: Spot) {
  (target, at) = topmost_at(tab, pixel)
  tab.finger_down(target, at.x, at.y)
  tab.finger_up()
}

pub fn click_unmoved(tab: BrowserTab) {
  tab.pointer_down()
  tab.pointer_up()
}

pub fn click_each(tab: BrowserTab, buttons: [Str]) {
  for button in buttons { tab.click(button) }
}

pub fn press_each(tab: BrowserTab, keys: Str) {
  for key in keys.words() { tab.press(key) }
}

pub fn advice(tab: BrowserTab) -> Text { tab.texts(css(".advice")).join("") }

pub fn totals(tab: BrowserTab) -> Text { tab.texts(css(".totals li")).join(", ") }

pub fn pieces(tab: BrowserTab) -> Text { tab.texts(css(".of-pieces")).join("") }

// "Finished", or the number of dead ends.
pub fn standing(tab: BrowserTab) -> Text { tab.texts(css(".standing")).join("") }

// The sides that are marked as dead ends, each as its two corners.
pub fn marks(tab: BrowserTab) -> List<List<Text>> { outlined(tab, ".dead-ends .marks") }

pub fn outlined(tab: BrowserTab, selector: Str) -> List<survey.Shape> {
  if tab.count(css(selector)) == 0 { return [] }
  survey.shapes_in(survey.outline_of(tab, selector))
}

// Where the pivot is marked, as "x y" in the drawing's units, or "" if it isn't.
pub fn pivot_mark(tab: BrowserTab) -> Text {
  if tab.count(css(".pivot-mark")) == 0 { return "" }
  transform = tab.attribute(css(".pivot-mark"), "transform") else panic("it has no place")
  transform.replace("translate(", "").replace(")", "")
}

// Such as "×2" or "×10 mirrored".
pub fn repeat_of(tab: BrowserTab) -> Text {
  folds = tab.texts(css(`.repeats [aria-pressed="true"]`)).join(" ")
  if tab.is_checked("Mirror") { "{folds} mirrored" } else { folds }
}

pub fn board_of(tab: BrowserTab) -> Text { "{pieces(tab)} at {repeat_of(tab)}" }

// The words, the view, the piece that's aimed and any file that has been saved.
pub fn all_that_shows(tab: BrowserTab) -> List<Text?> {
  piece = css(".piece-outline")
  [
    tab.screen(),
    tab.attribute(ground, "viewBox"),
    if tab.count(piece) > 0 { tab.attribute(piece, "d") } else { none },
    tab.downloads().first()?.name,
  ]
}

pub fn tap_at(tab: BrowserTab, x: F64, y: F64) {
  tab.finger_down(ground, x, y)
  tab.finger_up()
}

// Gives the Lone star a pentagon, and aims a rhombus at the decagon's next side.
pub fn aim_beside_a_pentagon(repeat: Symmetry = Symmetry {}) -> BrowserTab {
  tab = open_on(Design.lone_star.courtyard().with_wall(:round(10)), repeat)
  tab.click("Pentagon")
  click_at(tab, 0.0, -220.0)
  tab.click("Rhombus")
  tab.point_at(ground, 110.0, -135.0)
  tab
}

pub fn set_span(tab: BrowserTab, label: Str, size: Str) {
  tab.type(label, size)
  tab.press("enter")
}

pub fn view_box(tab: BrowserTab) -> List<F64> {
  (tab.attribute(ground, "viewBox") else "").words().list().filter_map(word => word.to_float())
}

// A first visit in a window of this size, where the view jumps and doesn't glide.
pub fn open_sized(width: Int, height: Int) -> BrowserTab {
  tab = open_tab("/")
  tab.set_reduced_motion(true)
  tab.resize(width, height)
  tab
}

pub fn open_desktop() -> BrowserTab { open_sized(1280, 900) }

pub fn start(design: Str) -> BrowserTab {
  tab = open_tab("/")
  tab.set_reduced_motion(true)
  click_each(tab, ["New", design])
  tab
}

// Opens the page on a ready-made design that has been walled.
pub fn open_walled(design: Design, wall: Wall) -> BrowserTab {
  open_on(design.courtyard().with_wall(wall), design.symmetry())
}

// Gives the Lone star a second decagon, against the side that's nearest this place.
pub fn open_two_decagons(x: F64, y: F64) -> BrowserTab {
  tab = start("Lone star")
  click_each(tab, ["×1", "Mirror", "Decagon"])
  click_at(tab, x, y)
  tab
}

pub fn open_on(courtyard: Courtyard, repeat: Symmetry) -> BrowserTab {
  tab = open_tab("/")
  store_plan(tab, plan.write(courtyard), is_heard: false)
  tab.store(:local, "symmetry", json.encode(repeat), is_heard: false)
  tab.reload()
  tab
}

pub fn open_with_rhombuses(rhombuses: Int) -> BrowserTab {
  tab = open_tab("/")
  store_plan(tab, samples.star_and_rhombuses(rhombuses))
  tab
}

// Saves a plan as another tab would. This one sleeps through it unless it `is_heard`.
pub fn store_plan(tab: BrowserTab, text: Str, is_heard: Bool = true) {
  tab.store(:unsent, "plan", json.encode(Text(text)), is_heard: is_heard)
}

// Opens a file from New.
pub fn open_file(tab: BrowserTab, name: Str, contents: [u8]) {
  tab.add_file(name, "image/svg+xml", contents)
  tab.click("New")
  tab.type("Open a saved drawing", name)
}

pub fn open_drawing(tab: BrowserTab, name: Str, drawn_plan: Str) {
  open_file(tab, name, "<svg><desc>Girih plan: {drawn_plan}</desc></svg>")
}

pub fn save_drawing(tab: BrowserTab) -> test_tabs.TestFile {
  tab.click("Save drawing")
  tab.downloads().last() else panic("nothing was downloaded")
}

// The search takes none of a test's time, so its answer is in after any short wait.
pub fn let_pave_finish() { wait(50ms) }

// What New says under each earlier courtyard.
pub fn listed_in_new(tab: BrowserTab) -> List<Text> {
  tab.click("New")
  labels = tab.texts(css(".earlier .choice"))
  tab.click("Close")
  labels
}

pub fn solve_the_basin(tab: BrowserTab) {
  click_each(tab, ["Puzzles", "The broken basin"])
  for (x, y) in [(160.0, -80.0), (160.0, 80.0), (230.0, 0.0)] { click_at(tab, x, y) }
}

// The earlier courtyards that New would list after a reload.
pub fn listed_plans(tab: BrowserTab) -> List<Text> {
  json.decode<Shelf>(tab.stored(:unsent, "shelf") else return []).plans
}
