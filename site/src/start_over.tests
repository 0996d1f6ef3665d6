// "Start over" is never where a finger has just been.
import test_tabs { BrowserTab, css, open_blank_tab, wait }
import ./playing { on_floor }

with test_tabs

fn open_on_touch_screen(window: (Int, Int)) -> BrowserTab {
  tab = open_blank_tab()
  tab.add_touch_screen()
  tab.resize(window.0, window.1)
  tab.set_reduced_motion(true)
  tab.store(:local, "walls", `{"8": {"hung": "heron | whale", "floor": ["cat | teapot"]}}`)
  tab.visit("/?wall=8")
  tab
}

test "a second tap where a piece was put down or taken apart leaves the frame hung" {
  set_time_limit(2m)
  (piece, button) = each(("cat", "Take apart"), ("whale", "Put down"))
  across = each(0.02, 0.5, 0.98)
  tab = open_on_touch_screen(each((390, 800), (800, 390)))
  tab.tap(css("#piece-{piece} image"))
  box = tab.bounding_box(button)
  page = tab.bounding_box(css("html"))
  for _ in 0..2 {
    tab.finger_down(css("html"), box.x + across * box.width, box.y + box.height / 2.0 - page.y)
    tab.finger_up()
    expect not tab.is_visible(button)
    wait(1s)
  }

  expect tab.count(css("#piece-heron.on-floor")) == 0

  // On purpose, it takes one tap, which can be undone.
  tab.tap("Start over")
  expect on_floor(tab) == 4
  tab.tap("Undo")
  expect on_floor(tab) < 4
}
