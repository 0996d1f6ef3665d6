// Where Chromium draws shape labels, crowns and rings. scene/labels.tests tries many more boards,
// but without a browser.
import test_tabs { BoundingBox, BrowserTab, css, open_tab }
import ./rules/edges
import ./rules/notation { block_of }
import ./rules/pictures { Picture }
import ./scene/sizes
import ./state/saved { SavedWall }
import ./support/boards { each_crowded_wall, spiral }
import ./support/boxes { area, bottom, is_inside, middle, picture_box, right, shared_area }
import ./support/opening { each_window, open_saved, phone }
import ./support/playing { held }
import ./views/wording { names }

with test_tabs

fn label_box(tab: BrowserTab, name: Str) -> BoundingBox {
  tab.bounding_box(css("#piece-{name} .label rect"))
}

fn badge_box(tab: BrowserTab, name: Str) -> BoundingBox {
  tab.bounding_box(css("#piece-{name} .disc"))
}

test "the crown and the rings are on the pictures that the goals name" {
  tab = open_tab("/?wall=23")
  expect tab.texts(css(".goal:has(img) b"))
    == ["Make the Whale the largest", "Make the Dunes touch the Heron"]
  expect tab.count(css(".demand")) == 3
  expect tab.count(css("#piece-whale .crown, #piece-dunes .rings, #piece-heron .rings")) == 3
}

test "a picture's label stays on it, and hides under half of it" {
  (key, saved) = each_crowded_wall()
  tab = open_saved(key, saved, window: each_window())
  for picture in block_of(saved.hung).pictures() {
    image = picture_box(tab, picture.name)
    label = label_box(tab, picture.name)
    expect is_inside(label, image) and 2.0 * area(label) < area(image)
  }
}

fn expect_no_label_under_a_handle(tab: BrowserTab, pictures: [Picture]) {
  handles = tab.bounding_boxes(css(".clip rect, .handle .card"))
  expect handles.size >= pictures.size - 1
  for picture in pictures {
    label = label_box(tab, picture.name)
    expect handles.all(handle => not handle.overlaps(label))
  }
}

test "no handle hides a label on a crowded wall" {
  (key, saved) = each_crowded_wall()
  tab = open_saved(key, saved, window: each_window())
  expect_no_label_under_a_handle(tab, block_of(saved.hung).pictures())
}

test "the Peaks' label moves out from under a clip, and each clip can still be picked up" {
  hung = "((teapot | peaks) / whale) | cat"
  tab = open_saved("23", SavedWall { hung }, window: each_window())
  expect tab.texts(css("#piece-peaks .label")) == ["3:2"]
  expect_no_label_under_a_handle(tab, block_of(hung).pictures())
  for seam in edges.seams(block_of(hung)) {
    tab.click("Clip for {names(seam.pictures())}")
    expect held(tab) == seam.pictures().size
    tab.press("escape")
  }

  // It doesn't hop back when the clips go.
  label = label_box(tab, "peaks")
  tab.click("Dunes")
  expect tab.count(css(".clip")) == 0 and label_box(tab, "peaks") == label
}

// On a phone, its clips leave little room on several pictures.
const tight_fit = SavedWall { hung: "(whale / lemons / peaks) | lighthouse | dunes | (fox / cat)" }

test "the Lighthouse's rings and its label are both on it and in the clear" {
  tab = open_saved("24", tight_fit, window: phone)
  image = picture_box(tab, "lighthouse")
  label = label_box(tab, "lighthouse")
  rings = badge_box(tab, "lighthouse")
  expect not rings.overlaps(label)
  for box in [label, rings] {
    expect shared_area(box, image) > 0.999 * area(box)
    expect tab.bounding_boxes(css(".clip rect, .handle .card")).all(it => not it.overlaps(box))
  }

  for seam in edges.seams(block_of(tight_fit.hung)) {
    tab.tap("Clip for {names(seam.pictures())}")
    expect held(tab) == seam.pictures().size
    tab.press("escape")
  }
}

// Whether a space of so many pixels is no more than a small margin.
fn is_slight(space: F64) -> Bool { 0.0 <= space < 4.0 }

test "in a tight fit, each label, crown and rings has the best place that's left to it" {
  tab = open_saved("24", tight_fit, window: phone)
  (fox, fox_label) = (picture_box(tab, "fox"), label_box(tab, "fox"))
  expect is_slight(fox_label.x - fox.x) and is_slight(fox_label.y - fox.y)

  (cat, cat_label, crown) = (picture_box(tab, "cat"), label_box(tab, "cat"), badge_box(tab, "cat"))
  expect is_slight(cat_label.x - cat.x) and is_slight(bottom(cat) - bottom(cat_label))
  expect is_slight(cat_label.y - bottom(crown)) and is_slight((crown.x - cat_label.x).abs())

  (peaks_label, rings) = (label_box(tab, "peaks"), badge_box(tab, "peaks"))
  expect is_slight(rings.x - right(peaks_label))
  expect is_slight((bottom(rings) - bottom(peaks_label)).abs())

  (lighthouse, (x, y)) = (picture_box(tab, "lighthouse"), middle(badge_box(tab, "lighthouse")))
  expect (x - lighthouse.x).round() == 11.0 and (bottom(lighthouse) - y).round() == 45.0
}

fn has_size(box: BoundingBox, width: F64, height: F64) -> Bool {
  (box.width - width).abs() < 0.01 and (box.height - height).abs() < 0.01
}

// On a desktop a unit of the stage is a pixel. A box leaves out the outline.
test "a label, a badge, a clip and a tag are drawn at the sizes that the scene finds room for" {
  tab = open_saved("24", spiral)
  expect has_size(label_box(tab, "dunes"), sizes.label_width(3), sizes.label_height)
  expect has_size(badge_box(tab, "lighthouse"), 2.0 * sizes.badge_radius, 2.0 * sizes.badge_radius)
  tag = tab.bounding_box(css(`[aria-label="Tag for the Lemons"] .card`))
  expect has_size(tag, sizes.tag_width, sizes.tag_height)
  clip = tab.bounding_box(css(`[aria-label="Clip for the Fox and Lemons"] rect`))
  expect has_size(clip, sizes.clip_thickness, sizes.clip_length)
}
