// On the first wall, the frame runs from 127 to 793 across the stage, and from 74 down to 474.
import test_tabs { BrowserTab, css, open_tab, wait }
import ./support/playing { gap, hang_pair, move, on_floor }

with test_tabs

fn start_dragging(tab: BrowserTab, piece: Str, x: F64, y: F64) {
  tab.hover(piece)
  tab.pointer_down()
  tab.point_at(css("#stage"), x, y)
}

fn drag(tab: BrowserTab, piece: Str, x: F64, y: F64) {
  start_dragging(tab, piece, x, y)
  tab.pointer_up()
}

test "pictures are dragged into the frame, docked, and dragged out again" {
  tab = open_tab("/")
  drag(tab, "Fox", 600.0, 200.0)
  expect gap(tab) == "gap 2:3"
  drag(tab, "Cat", 330.0, 90.0)
  expect gap(tab) == "gap 19:15"
  drag(tab, "Fox", 100.0, 650.0)
  expect gap(tab) == "gap 1:1" and on_floor(tab) == 1
  drag(tab, "Fox", 600.0, 280.0)
  expect gap(tab) == "" and on_floor(tab) == 0
  expect tab.count(css(".dot")) == 0
}

test "a group is dragged by its clip" {
  tab = open_tab("/?wall=4")
  hang_pair(tab, "Sailboat", "Peaks")
  drag(tab, "Clip for the Sailboat and Peaks", 100.0, 650.0)
  expect on_floor(tab) == 3
  drag(tab, "Peaks", 460.0, 280.0)
  expect on_floor(tab) == 1 and gap(tab) == "gap 1:1"
}

test "Escape ends a drag, and leaves the wall as it was" {
  tab = open_tab("/")
  move(tab, "Fox", "Hang in the frame")
  start_dragging(tab, "Fox", 100.0, 650.0)
  expect on_floor(tab) == 2
  tab.press("escape")
  tab.pointer_up()
  expect on_floor(tab) == 1 and tab.count(css(".dot")) == 0
}

test "a finger drags a picture, unless the touch is interrupted" {
  tab = open_tab("/")
  for is_interrupted in [true, false] {
    tab.finger_down(css("#stage"), 400.0, 640.0)
    tab.finger_move(css("#stage"), 400.0, 300.0)
    if is_interrupted { tab.cancel_touch() } else { tab.finger_up() }
    wait(1s)
    expect on_floor(tab) == if is_interrupted { 2 } else { 1 }
  }
}

test "after a click on a picture, a click near a dot is enough" {
  tab = open_tab("/")
  move(tab, "Fox", "Hang in the frame")
  tab.click("Cat")
  tab.point_at(css("#stage"), 700.0, 200.0)
  tab.pointer_down()
  tab.pointer_up()
  expect gap(tab) == "" and on_floor(tab) == 0
}

// The Cat stands on the floor at about 478 to 574 across, with a dot at the middle of its top.
test "a click that's just off a dot on the floor does what the outline promised" {
  tab = open_tab("/")
  tab.click("Fox")
  tab.point_at(css("#stage"), 526.0, 567.0)
  expect tab.name_of(css(".aimed")) == "Dock above the Cat"
  tab.pointer_down()
  tab.pointer_up()
  expect tab.texts(css(".group-shape")) == ["2:5"]
}

test "a tap that's just off a dot on the floor docks there, and doesn't pick up what's under it" {
  tab = open_tab("/")
  tab.tap("Fox")
  tab.finger_down(css("#stage"), 526.0, 567.0)
  tab.finger_up()
  expect tab.texts(css(".group-shape")) == ["2:5"]
}

test "a drag that outlasts an undo drops nothing" {
  tab = open_tab("/")
  move(tab, "Fox", "Hang in the frame")
  start_dragging(tab, "Cat", 600.0, 280.0)
  tab.press("ctrl+z")
  tab.point_at(css("#stage"), 610.0, 280.0)
  tab.pointer_up()
  expect on_floor(tab) == 2 and tab.is_enabled("Redo")
}

test "a group that's undone while it's pressed isn't carried" {
  tab = open_tab("/?wall=3")
  move(tab, "Fox", "Hang in the frame")
  move(tab, "Moon", "Dock above the Lemons")
  wait(1s)
  tab.hover("Moon")
  tab.pointer_down()
  tab.press("ctrl+z")
  tab.point_at(css("#stage"), 700.0, 280.0)
  expect tab.count(css(".copy image")) == 0
  tab.pointer_up()
  expect on_floor(tab) == 2 and tab.is_enabled("Redo")
}

test "once the board has changed, a press or a drag from before moves nothing" {
  set_time_limit(2m)
  piece = each("Moon", "Clip for the Fox and Goldfish")
  is_moving = each(false, true)
  tab = open_tab("/?wall=22")
  hang_pair(tab, "Fox", "Goldfish")
  move(tab, "Moon", "Dock above the Balloon")
  wait(1s)
  tab.hover(piece)
  tab.pointer_down()
  if is_moving { tab.point_at(css("#stage"), 500.0, 200.0) }
  if each(true, false) {
    tab.press("ctrl+z")
  } else {
    tab.store(:local, "walls", `{"22": {"hung": "fox / moon", "floor": ["fish | balloon"]}}`)
  }

  saved = tab.stored(:local, "walls")
  tab.point_at(css("#stage"), 700.0, 280.0)
  expect tab.count(css(".dot")) == 0
  tab.pointer_up()
  expect tab.stored(:local, "walls") == saved
}
