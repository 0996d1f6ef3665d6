// Steps and questions that the page tests share.
import json
import test_tabs { BrowserTab, css, open_blank_tab }
import ./state/saved { SavedWall }

// A desktop, and a phone either way up.
pub const windows: List<(Int, Int)> = [(1280, 800), (390, 800), (844, 390)]

// Opens a wall as it was left. Nothing glides, so whatever is measured has settled.
pub fn open_saved(key: Str, saved: SavedWall, window: (Int, Int)) -> BrowserTab {
  tab = open_blank_tab()
  tab.resize(window.0, window.1)
  tab.set_reduced_motion(true)
  tab.store(:local, "walls", json.object().put(key, saved).finish())
  tab.visit("/?wall={key}")
  tab
}

// Clicks a picture or a clip, and then a dot.
pub fn move(tab: BrowserTab, piece: Str, dot: Str) {
  tab.click(piece)
  tab.click(dot)
}

// Hangs the first picture, and docks the second to its right.
pub fn hang_pair(tab: BrowserTab, left: Str, right: Str) {
  move(tab, left, "Hang in the frame")
  move(tab, right, "Dock right of the {left}")
}

pub fn gap(tab: BrowserTab) -> Text { tab.texts(css(".gap")).join("") }

pub fn on_floor(tab: BrowserTab) -> Int { tab.count(css(".piece.on-floor")) }

pub fn is_solved(tab: BrowserTab) -> Bool { tab.is_visible("Not a gap in sight.") }

pub fn shows_notice(tab: BrowserTab) -> Bool {
  tab.has_text(css("body"), "Your changes couldn't be saved on this device.")
}

// The goals that are ticked.
pub fn met(tab: BrowserTab) -> List<Text> { tab.texts(css(".goal.met b")) }

// The hint's verdict and its step, as far as they show.
pub fn hint(tab: BrowserTab) -> List<Text> { tab.texts(css("#hint p")) }

pub fn ask_for_step(tab: BrowserTab) {
  tab.click("Hint")
  tab.click("Hint")
}
