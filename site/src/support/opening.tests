// Opens the page with something already saved, in a window of some size.
import json
import test_tabs { BrowserTab, open_blank_tab }
import ../state/saved { SavedWall }

// Each is a width and a height, in pixels.
pub const desktop = (1280, 800)
pub const phone = (390, 800)
pub const phone_on_its_side = (844, 390)

pub const usual_windows: List<(Int, Int)> = [desktop, phone, phone_on_its_side]

// The test runs once with each.
pub fn each_window() -> (Int, Int) { usual_windows[each(0..usual_windows.size)] }

// The save may be any text. A test that gives a window measures things, so there nothing glides.
pub fn open_with_save(
  save: Str?,
  address: Str = "/",
  window: (Int, Int)? = none,
  has_touch_screen: Bool = false,
) -> BrowserTab {
  tab = open_blank_tab()
  if has_touch_screen { tab.add_touch_screen() }
  if window is some((width, height)) {
    tab.resize(width, height)
    tab.set_reduced_motion(true)
  }

  tab.store(:local, "walls", save)
  tab.visit(address)
  tab
}

// Opens a wall as it was left.
pub fn open_saved(
  key: Str,
  saved: SavedWall,
  window: (Int, Int) = desktop,
  has_touch_screen: Bool = false,
) -> BrowserTab {
  save = json.object().put(key, saved).finish()
  open_with_save(save, address: "/?wall={key}", window: window, has_touch_screen: has_touch_screen)
}
