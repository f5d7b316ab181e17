// What becomes of the player's courtyards when the browser's storage is full, or nearly so.
import test_tabs { BrowserTab, css, open_tab, wait }
import ./playing { click_each, pieces, press_each }

with test_tabs

// Chromium lets a site store this many characters.
const quota = 5 * 1024 * 1024

// The page keeps a little bookkeeping beside its values, which a test can't see.
const bookkeeping = 300

// Fills the storage until there's room for about this many more characters.
fn leave_room(tab: BrowserTab, room: Size) {
  used = ["plan", "shelf"].sum(key => (tab.stored(:unsent, key) else "").size)
  tab.store(:local, "filler", "x".repeat(quota - bookkeeping - used - room))
}

fn free_storage(tab: BrowserTab) {
  tab.set_storage_full(false)
  tab.store(:local, "filler", none)
}

fn says_unsaved(tab: BrowserTab) -> Bool {
  tab.is_visible("Your changes couldn't be saved on this device.")
}

fn folds_of(tab: BrowserTab) -> Text { tab.texts(css(`.repeats [aria-pressed="true"]`)).join(" ") }

fn open_paved() -> BrowserTab {
  tab = open_tab("/")
  click_each(tab, ["Round", "Pave"])
  wait(50ms)
  expect pieces(tab) == "166 pieces"
  tab
}

fn expect_paved(tab: BrowserTab) {
  expect (pieces(tab), playing.standing(tab)) == ("166 pieces", "Finished")
  expect folds_of(tab) == "×5" and tab.is_checked("Mirror")
}

test "a new courtyard isn't saved over one that there's no room to list" {
  set_time_limit(120s)
  tab = open_paved()
  leave_room(tab, 200)
  click_each(tab, ["New", "Lone star"])
  expect pieces(tab) == "1 piece" and says_unsaved(tab)
  tab.reload()
  expect_paved(tab)
}

test "once there's room, the next move lists the old courtyard and saves the new" {
  set_time_limit(120s)
  tab = open_paved()
  tab.set_storage_full(true)
  click_each(tab, ["New", "Lone star"])
  free_storage(tab)
  press_each(tab, "2 up enter")
  expect playing.advice(tab).starts_with("10 pieces laid.") and not says_unsaved(tab)
  tab.reload()
  expect pieces(tab) == "11 pieces" and folds_of(tab) == "×10"
  click_each(tab, ["New", css(".earlier .choice", text: "166 pieces")])
  expect_paved(tab)
}
