// What a finger really hits on a crowded wall. The tests in scene/ try many more walls, but without
// a browser.
import test_tabs { BoundingBox, BrowserTab, css }
import ./rules/edges
import ./rules/edits
import ./rules/notation { block_of, write }
import ./rules/pictures { Picture }
import ./state/saved { SavedWall }
import ./support/boards { each_crowded_wall, long_row }
import ./support/boxes { area, middle, picture_box, shared_area }
import ./support/opening { desktop, each_window, open_saved, phone, phone_on_its_side }
import ./support/playing { held, hint, saved_text }
import ./views/wording { describe, names }

with test_tabs

test "a tap on the Sailboat's middle picks it up, though there's a seam on two sides of it" {
  tab = open_saved("20", long_row, window: phone)
  tab.tap(css("#piece-boat image"))
  expect tab.attribute("Sailboat", "aria-pressed") == "true" and held(tab) == 1
}

// A picture can be just two pixels wide, and the browser then gives a touch on it to a neighbor.
test "a tap picks up any picture, by its middle or its tag, and any clip's group" {
  set_time_limit(2m)
  (key, saved) = each_crowded_wall()
  tab = open_saved(key, saved, window: each_window())
  for picture in block_of(saved.hung).pictures() {
    tag = css(`[aria-label="Tag for the ` + picture.title + `"]`)
    tab.tap(if tab.count(tag) == 1 { tag } else { css("#piece-{picture.name} image") })
    expect tab.attribute(picture.title, "aria-pressed") == "true" and held(tab) == 1
    tab.press("escape")
  }

  for seam in edges.seams(block_of(saved.hung)) {
    group = seam.pictures()
    tab.tap("Clip for {names(group)}")
    expect group.all(picture => tab.attribute(picture.title, "aria-pressed") == "true")
    expect held(tab) == group.size
    tab.press("escape")
  }
}

test "only a handle that had to move aside has a cord" {
  tab = open_saved("20", long_row, window: phone)
  expect tab.count(css(".clip")) == 4 and tab.texts(css(".handle .tag")) == ["3:2"]
  expect tab.count(css(".cord")) == 3
}

test "on a phone, crowded dots leave most of each picture in sight" {
  tab = open_saved("20", long_row, window: phone)
  is_asked_first = each(true, false)
  if is_asked_first { tab.tap("Hint") }
  tab.tap("Tag for the Sailboat")
  if not is_asked_first { tab.tap("Hint") }
  expect hint(tab) == ["A dead end. 3 pictures have to come down."]
  faces = tab.bounding_boxes(css(".face"))
  expect faces.all(face => face.width < 12.0)
  for name in ["heron", "fish", "train", "whale"] {
    image = picture_box(tab, name)
    hidden = faces.map(face => shared_area(face, image)).sum()
    expect 3.0 * hidden < area(image)
  }
}

test "a tap just outside a crowded dot's small face still chooses that dot" {
  set_time_limit(3m)
  rest = block_of("heron | fish | train | whale")
  tab = open_saved("20", SavedWall { hung: write(rest) }, window: phone)
  for edge in edges.all_edges(rest) {
    docked = edits.dock(rest, :single(:boat), edge.side, edge.group) else panic("it's an edge")
    expect_tap_makes(tab, describe(:beside(edge.side, edge.group)), write(docked))
  }

  for picture in rest.pictures() {
    expect_tap_makes(
      tab,
      describe(:instead_of(picture)),
      write(edits.swapped(rest, picture, :boat)),
    )
  }
}

fn expect_tap_makes(tab: BrowserTab, dot: Str, hung: Str) {
  tab.tap("Sailboat")
  (x, y) = middle(tab.bounding_box(dot))
  tab.finger_down(css("html"), x + 4.5, y)
  tab.finger_up()
  expect saved_text(tab).contains("\"hung\":\"{hung}\"")
  tab.press("ctrl+z")
}

test "a tap on either dot of a thin group on a phone's floor docks on that side" {
  (side, made) = each(
    ("left", "whale | (lighthouse / cat / fox)"),
    ("right", "(lighthouse / cat / fox) | whale"),
  )
  floor: List<Text> = ["lighthouse / cat / fox", "whale", "dunes", "peaks", "lemons"]
  tab = open_saved("24", SavedWall { floor }, window: phone)
  tab.tap("Whale")
  tab.tap("Dock {side} of the Lighthouse, Cat and Fox")
  expect saved_text(tab).contains(made)
}

test "a finger drags a picture below one on the floor of a phone that's on its side" {
  tab = open_saved("24", SavedWall {}, window: phone_on_its_side)
  whale = picture_box(tab, "whale")
  tab.finger_down(css("#piece-fox image"), 10.0, 10.0)
  tab.finger_move(css("html"), middle(whale).0, 378.0)
  tab.finger_up()
  expect saved_text(tab).contains("whale / fox")
}

// A finger's middle can't come closer than this to the screen's edge.
const screen_margin = 8.0

// Slides the finger up toward the dot, until that's the one that's aimed at.
fn can_drag_to(tab: BrowserTab, dot: BoundingBox, name: Str, window_height: Int) -> Bool {
  (x, y) = middle(dot)
  for below in [36.0, 30.0, 24.0, 18.0, 12.0, 6.0, 0.0] {
    tab.finger_move(css("html"), x, min(y + below, F64(window_height) - screen_margin))
    if tab.count(css(".aimed")) == 1 and tab.name_of(css(".aimed")) == name { return true }
  }

  false
}

test "a finger that stays on the screen can drag a picture to every dot" {
  set_time_limit(3m)
  window = each(desktop, phone, phone_on_its_side, (568, 320))
  tab = open_saved("24", SavedWall { hung: "cat | dunes" }, window: window)
  tab.finger_down(css("#piece-fox image"), 10.0, 10.0)
  tab.finger_move(css("#stage"), 200.0, 200.0)
  hung = edges.all_edges(block_of("cat | dunes"))
  floor = [Picture.lemons, :peaks, :whale, :lighthouse].flat_map(
    picture => edges.outside_edges(:single(picture))
  )
  for edge in hung + floor {
    name = describe(:beside(edge.side, edge.group))
    expect can_drag_to(tab, tab.bounding_box(name), name, window.1)
  }
}
