// How a hint's step is marked on the stage.
import test_tabs { BoundingBox, BrowserTab, css }
import ./state/saved { SavedWall }
import ./support/boards { spiral }
import ./support/boxes { bottom, middle, picture_box, right }
import ./support/opening { each_window, open_saved, phone }
import ./support/playing { ask_for_step, hint, is_solved }

with test_tabs

// A mark's stroke makes it a little larger than what it's round.
fn is_round(mark: BoundingBox, box: BoundingBox) -> Bool {
  (a, b) = (middle(mark), middle(box))
  (a.0 - b.0).hypot(a.1 - b.1) < 0.5 and -0.5 < mark.width - box.width < 16.0
}

fn expect_marked(tab: BrowserTab, names: [Str]) {
  marks = tab.bounding_boxes(css(".marked-picture"))
  expect marks.size == names.size
  expect names.all(name => marks.any(mark => is_round(mark, picture_box(tab, name))))
}

const nearly_done = SavedWall { hung: "(cat / peaks) | (whale / (dunes | teapot))" }

test "a docking marks its picture, its target and the side, once the step is asked for" {
  tab = open_saved("23", nearly_done, window: each_window())
  tab.click("Hint")
  expect tab.count(css(".marks")) == 0
  tab.click("Hint")
  expect_marked(tab, ["heron"])
  (peaks, side) = (picture_box(tab, "peaks"), middle(tab.bounding_box(css(".marked-side"))))
  expect is_round(tab.bounding_box(css(".marked-place")), peaks)
  expect (side.0 - right(peaks)).hypot(side.1 - middle(peaks).1) < 0.5
  tab.click("Do it")
  expect tab.count(css(".marks")) == 0
}

test "a swap marks both pictures, hanging marks the frame, and putting down marks the floor" {
  tab = open_saved("19", SavedWall { hung: "balloon | (peaks / (moon | dunes))" })
  frame = tab.bounding_box(css("#stage .backing"))
  ask_for_step(tab)
  expect_marked(tab, ["moon", "dunes"])
  tab.store(:local, "walls", `{"19": {"floor": ["balloon | peaks"]}}`)
  ask_for_step(tab)
  expect_marked(tab, ["balloon", "peaks"])
  expect is_round(tab.bounding_box(css(".marked-place")), frame)
  tab.store(:local, "walls", `{"19": {"hung": "balloon / dunes / moon"}}`)
  ask_for_step(tab)
  expect hint(tab)[1] == "Put down the Dunes."
  expect_marked(tab, ["dunes"])
  expect tab.bounding_box(css(".marked-place")).y > bottom(frame)
}

test "the step's dot stands out, and is drawn last, only while its piece is in hand" {
  tab = open_saved("23", nearly_done, window: phone)
  ask_for_step(tab)
  tab.click("Peaks")
  expect tab.count(css(".hinted")) == 0 and tab.count(css(".marked-place")) == 0
  tab.press("escape")
  tab.click("Heron")
  expect tab.name_of(css(".hinted")) == "Dock right of the Peaks"
  expect tab.count(css(".hinted ~ .dot")) == 0
  tab.click(css(".hinted"))
  expect is_solved(tab)
}

test "either picture of a swap has the other's dot stand out" {
  (held, dot) = each(("Moon", "Swap with the Dunes"), ("Dunes", "Swap with the Moon"))
  tab = open_saved("19", SavedWall { hung: "balloon | (peaks / (moon | dunes))" })
  ask_for_step(tab)
  tab.click(held)
  expect tab.name_of(css(".hinted")) == dot
  tab.click(dot)
  expect is_solved(tab)
}

test "a step that has no dot has its button stand out" {
  (saved, held, button) = each(
    (SavedWall { hung: "balloon / dunes / moon" }, "Dunes", "Put down"),
    (SavedWall { hung: "balloon | peaks", floor: ["moon | dunes"] }, "Dunes", "Take apart"),
  )
  tab = open_saved("19", saved)
  ask_for_step(tab)
  tab.click(held)
  expect tab.texts(css(".hinted")) == [button]
}

test "a dot keeps the focus when the hint moves it to the top" {
  tab = open_saved("23", nearly_done)
  tab.click("Heron")
  tab.focus("Dock right of the Peaks")
  for _ in 0..2 { tab.press("h") }

  expect tab.is_focused(css(".hinted"))
  tab.press("enter")
  expect is_solved(tab)
}

test "a picture that's too small to see marked has its tag marked too" {
  tab = open_saved("24", spiral, window: phone)
  ask_for_step(tab)
  expect hint(tab)[1] == "Put down the Cat."
  expect tab.name_of(css(".handle:has(.marked-tag)")) == "Tag for the Cat"
}
