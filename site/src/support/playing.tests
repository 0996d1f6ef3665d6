// Steps and questions that the page tests share.
import test_tabs { BrowserTab, css }
import ../rules/block { Block }
import ../rules/edges
import ../rules/edits
import ../rules/notation { write }
import ../rules/pictures { Picture }
import ../views/wording { describe }

// Clicks a picture or a clip, and then a dot.
pub fn move(tab: BrowserTab, piece: Str, dot: Str) {
  tab.click(piece)
  tab.click(dot)
}

// Hangs the first picture, and docks the second to its right.
pub fn hang_pair(tab: BrowserTab, left: Str, right: Str) {
  move(tab, left, "Hang in the frame")
  move(tab, right, "Dock right of the {left}")
}

pub fn gap(tab: BrowserTab) -> Text { tab.texts(css(".gap")).join("") }

pub fn on_floor(tab: BrowserTab) -> Int { tab.count(css(".piece.on-floor")) }

// How many of the numbered walls are solved, as in "1/24".
pub fn tally(tab: BrowserTab) -> Text { tab.texts(css(".tally")).join("") }

pub fn is_solved(tab: BrowserTab) -> Bool { tab.is_visible("Not a gap in sight.") }

pub fn shows_notice(tab: BrowserTab) -> Bool {
  tab.has_text(css("body"), "Your changes couldn't be saved on this device.")
}

// The goals that are ticked.
pub fn met(tab: BrowserTab) -> List<Text> { tab.texts(css(".goal.met b")) }

// The hint's verdict and its step, as far as they show.
pub fn hint(tab: BrowserTab) -> List<Text> { tab.texts(css("#hint p")) }

pub fn ask_for_step(tab: BrowserTab) {
  tab.click("Hint")
  tab.click("Hint")
}

// The text that's saved, or "" if there's none.
pub fn saved_text(tab: BrowserTab) -> Text { tab.stored(:local, "walls") else "" }

// The dot that docks a group with the rest of a block, so as to make that block.
pub fn dot_for(group: [Picture], wanted: Block) -> Text {
  piece = edits.only(wanted, group) else panic("the group is in the block")
  rest = edits.without(wanted, group) else panic("the group isn't all of the block")
  edge = edges.all_edges(rest).first_where(edge => {
    edits.dock(rest, piece, edge.side, edge.group).map(block => write(block)) == write(wanted)
  }) else panic("no dot leads to the block")

  describe(:beside(edge.side, edge.group))
}

// The pictures in the frame, in the collection's order.
pub fn in_frame(tab: BrowserTab) -> List<Text> {
  hung = Picture.all.filter(it => tab.count(css("#piece-{it.name}:not(.on-floor)")) == 1)
  hung.map(picture => "{picture.name}")
}

// How many pictures are in hand.
pub fn held(tab: BrowserTab) -> Int { tab.count(css(`.piece[aria-pressed="true"]`)) }
