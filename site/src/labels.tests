// Where Chromium draws shape labels, crowns and rings. scene/labels.tests tries many more boards,
// but without a browser.
import test_tabs { BrowserTab, css, open_tab }
import ./rules/edges
import ./rules/notation { block_of }
import ./rules/pictures { Picture }
import ./state/saved { SavedWall }
import ./support/boards { each_crowded_wall }
import ./support/boxes { area, is_inside, picture_box, shared_area }
import ./support/opening { each_window, open_saved, phone }
import ./support/playing { held }
import ./views/wording { names }

with test_tabs

test "the crown and the rings are on the pictures that the goals name" {
  tab = open_tab("/?wall=23")
  expect tab.texts(css(".goal:has(img) b"))
    == ["Make the Whale the largest", "Make the Dunes touch the Heron"]
  expect tab.count(css(".demand")) == 3
  expect tab.count(css("#piece-whale .crown, #piece-dunes .rings, #piece-heron .rings")) == 3
}

test "a picture's label stays on it, and hides under half of it" {
  (key, saved) = each_crowded_wall()
  tab = open_saved(key, saved, window: each_window())
  for picture in block_of(saved.hung).pictures() {
    image = picture_box(tab, picture.name)
    label = tab.bounding_box(css("#piece-{picture.name} .tag rect"))
    expect is_inside(label, image) and 2.0 * area(label) < area(image)
  }
}

fn expect_no_label_under_a_handle(tab: BrowserTab, pictures: [Picture]) {
  handles = tab.bounding_boxes(css(".clip rect, .handle .card"))
  expect handles.size >= pictures.size - 1
  for picture in pictures {
    label = tab.bounding_box(css("#piece-{picture.name} .tag rect"))
    expect handles.all(handle => not handle.overlaps(label))
  }
}

test "no handle hides a label on a crowded wall" {
  (key, saved) = each_crowded_wall()
  tab = open_saved(key, saved, window: each_window())
  expect_no_label_under_a_handle(tab, block_of(saved.hung).pictures())
}

test "the Peaks' label moves out from under a clip, and each clip can still be picked up" {
  hung = "((teapot | peaks) / whale) | cat"
  tab = open_saved("23", SavedWall { hung }, window: each_window())
  expect tab.texts(css("#piece-peaks .tag")) == ["3:2"]
  expect_no_label_under_a_handle(tab, block_of(hung).pictures())
  for seam in edges.seams(block_of(hung)) {
    tab.click("Clip for {names(seam.pictures())}")
    expect held(tab) == seam.pictures().size
    tab.press("escape")
  }

  // It doesn't hop back when the clips go.
  label = tab.bounding_box(css("#piece-peaks .tag rect"))
  tab.click("Dunes")
  expect tab.count(css(".clip")) == 0 and tab.bounding_box(css("#piece-peaks .tag rect")) == label
}

test "the Lighthouse's rings and its label are both on it and in the clear" {
  hung = "(whale / lemons / peaks) | lighthouse | dunes | (fox / cat)"
  tab = open_saved("24", SavedWall { hung }, window: phone)
  image = picture_box(tab, "lighthouse")
  label = tab.bounding_box(css("#piece-lighthouse .tag rect"))
  rings = tab.bounding_box(css("#piece-lighthouse .disc"))
  expect not rings.overlaps(label)
  for box in [label, rings] {
    expect shared_area(box, image) > 0.999 * area(box)
    expect tab.bounding_boxes(css(".clip rect, .handle .card")).all(it => not it.overlaps(box))
  }

  for seam in edges.seams(block_of(hung)) {
    tab.tap("Clip for {names(seam.pictures())}")
    expect held(tab) == seam.pictures().size
    tab.press("escape")
  }
}
