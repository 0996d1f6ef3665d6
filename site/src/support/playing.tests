// Steps and questions that the page tests share.
import test_tabs { BrowserTab, css }

// Clicks a picture or a clip, and then a dot.
pub fn move(tab: BrowserTab, piece: Str, dot: Str) {
  tab.click(piece)
  tab.click(dot)
}

// Hangs the first picture, and docks the second to its right.
pub fn hang_pair(tab: BrowserTab, left: Str, right: Str) {
  move(tab, left, "Hang in the frame")
  move(tab, right, "Dock right of the {left}")
}

pub fn gap(tab: BrowserTab) -> Text { tab.texts(css(".gap")).join("") }

pub fn on_floor(tab: BrowserTab) -> Int { tab.count(css(".piece.on-floor")) }

// How many of the numbered walls are solved, as in "1/24".
pub fn tally(tab: BrowserTab) -> Text { tab.texts(css(".tally")).join("") }

pub fn is_solved(tab: BrowserTab) -> Bool { tab.is_visible("Not a gap in sight.") }

pub fn shows_notice(tab: BrowserTab) -> Bool {
  tab.has_text(css("body"), "Your changes couldn't be saved on this device.")
}

// The goals that are ticked.
pub fn met(tab: BrowserTab) -> List<Text> { tab.texts(css(".goal.met b")) }

// The hint's verdict and its step, as far as they show.
pub fn hint(tab: BrowserTab) -> List<Text> { tab.texts(css("#hint p")) }

pub fn ask_for_step(tab: BrowserTab) {
  tab.click("Hint")
  tab.click("Hint")
}

// The text that's saved, or "" if there's none.
pub fn saved_text(tab: BrowserTab) -> Text { tab.stored(:local, "walls") else "" }
