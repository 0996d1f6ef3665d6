// "Start over" is never where a finger has just been.
import test_tabs { css, wait }
import ./state/saved { SavedWall }
import ./support/boxes { middle, right }
import ./support/opening { open_saved, phone }
import ./support/playing { on_floor }

with test_tabs

const half_done = SavedWall { hung: "heron | whale", floor: ["cat | teapot"] }

test "a second tap where a piece was put down or taken apart leaves the frame hung" {
  set_time_limit(2m)
  (piece, button) = each(("cat", "Take apart"), ("whale", "Put down"))
  across = each(0.02, 0.5, 0.98)
  tab = open_saved("8", half_done, window: each(phone, (800, 390)), has_touch_screen: true)
  tab.tap(css("#piece-{piece} image"))
  box = tab.bounding_box(button)
  page = tab.bounding_box(css("html"))
  for _ in 0..2 {
    tab.finger_down(css("html"), box.x + across * box.width, middle(box).1 - page.y)
    tab.finger_up()
    expect not tab.is_visible(button)
    wait(1s)
  }

  expect tab.count(css("#piece-heron.on-floor")) == 0

  // On purpose, it takes one tap, which can be undone.
  tab.tap("Start over")
  expect on_floor(tab) == 4
  tab.tap("Undo")
  expect on_floor(tab) < 4
}

// A browser gives a touch that misses every button to one that's within this many pixels.
const finger_slop = 16.0

// The buttons move up and down with the placard's text, a hint and scrolling, so it's no use to be
// above or below. The sizes are on either side of each one at which the layout changes.
test "in any window, Start over is a finger's width to one side of the buttons that it follows" {
  set_time_limit(3m)
  tab = open_saved("8", half_done, window: phone)
  width = each(320, 360, 390, 499, 500, 640, 859, 860, 1280)
  for height in [256, 479, 480, 900] {
    tab.resize(width, height)
    for (piece, button) in [("Whale", "Put down"), ("Cat", "Put down"), ("Cat", "Take apart")] {
      start_over = tab.bounding_box("Start over")
      tab.press_in(piece, "enter")
      box = tab.bounding_box(button)
      apart = max(start_over.x - right(box), box.x - right(start_over))
      expect apart >= finger_slop
      tab.press("escape")
    }
  }
}
