// No picture is ever stretched or cropped. These tests measure what the browser draws, in pixels.
import test_tabs { BoundingBox, BrowserTab, css }
import ./rules/museum { exhibits }
import ./rules/notation
import ./rules/pictures { Picture }
import ./state/saved { SavedWall }
import ./support/boards { spiral }
import ./support/boxes { area, grown, is_inside, window_box }
import ./support/opening { each_window, open_saved, phone, phone_on_its_side, usual_windows }
import ./support/playing { gap }

with test_tabs

const tolerance = 0.1

fn has_shape(box: BoundingBox, width: Int, height: Int) -> Bool {
  unit = (box.width + box.height) / F64(width + height)
  box.height > 1.0 and (box.width - F64(width) * unit).abs() < tolerance
}

fn is_within(box: BoundingBox, outer: BoundingBox) -> Bool {
  is_inside(box, grown(outer, tolerance))
}

fn is_apart(a: BoundingBox, b: BoundingBox) -> Bool {
  not grown(a, -tolerance / 2.0).overlaps(grown(b, -tolerance / 2.0))
}

// Checks the shape of every picture that's drawn in `place`, and gives their boxes.
fn measure(tab: BrowserTab, place: Str) -> List<BoundingBox> {
  var boxes = List<BoundingBox>()
  for picture in Picture.all {
    file = "\"./pictures/{picture.name}.svg\""
    drawn = css("{place} :is(image[href={file}], img[src={file}])")
    if tab.count(drawn) == 0 { continue }
    for box in tab.bounding_boxes(drawn) {
      expect has_shape(box, picture.width, picture.height)
      boxes.push(box)
    }
  }

  boxes
}

// There are `count` pictures in `place`. Each has its shape, is inside `outer` and is uncovered.
fn expect_whole(tab: BrowserTab, place: Str, count: Int, outer: BoundingBox) {
  boxes = measure(tab, place)
  expect boxes.size == count
  for index, box in boxes {
    expect is_within(box, outer)
    expect boxes[..index].all(other => is_apart(box, other))
  }
}

test "an unfinished block, its gap and the groups on the floor all have their shapes" {
  // The frame is 2:1. These blocks are 1:3 + 1:1 = 4:3, and 2:1 + 2:1 + 1:2 = 9:2.
  (hung, floor, gap_shape): (Text, List<Text>, (Int, Int)) = each(
    ("(lighthouse / fox) | lemons", ["whale | dunes", "cat / peaks"], (2, 3)),
    ("whale | dunes | (fox / lemons)", ["lighthouse / (cat | peaks)"], (18, 5)),
  )
  window = each_window()
  tab = open_saved("24", SavedWall { hung, floor }, window: window)
  expect_whole(tab, ".piece", 7, window_box(window))

  // The pictures and the gap are in the frame, and cover all of it.
  frame = tab.bounding_box(css("#stage .backing"))
  bare = tab.bounding_box(css(".gap > rect"))
  boxes = measure(tab, ".piece:not(.on-floor)")
  expect has_shape(frame, 2, 1) and has_shape(bare, gap_shape.0, gap_shape.1)
  expect gap(tab) == "gap {gap_shape.0}:{gap_shape.1}" and is_within(bare, frame)
  expect boxes.all(box => is_within(box, frame) and is_apart(box, bare))
  expect ((boxes.map(area).sum() + area(bare)) / area(frame) - 1.0).abs() < 0.001
}

test "a gap that's too thin for its label is told in words, clear of the frame" {
  (hung, words) = each(
    ("((((dunes | heron) / teapot) | peaks) / whale) | cat", "A hair too wide"),
    ("(cat / peaks) | (whale / (dunes | teapot))", "A hair too narrow"),
  )
  window = each_window()
  tab = open_saved("23", SavedWall { hung }, window: window)
  label = tab.bounding_box(css(".near-miss"))
  expect gap(tab) == words and is_within(label, tab.bounding_box(css("#stage")))
  expect not label.overlaps(tab.bounding_box(css("#stage .molding")))
}

test "a full floor and a finished wall keep their shapes as the window changes" {
  hung: Text = each("", notation.write(exhibits[23].wall.answer))
  tab = open_saved("24", SavedWall { hung })
  for window in usual_windows + [(320, 568), (859, 1100), (860, 480), (2560, 700)] {
    tab.resize(window.0, window.1)
    expect_whole(tab, ".piece", 7, window_box(window))
    if hung != "" {
      expect_whole(tab, ".piece", 7, tab.bounding_box(css("#stage .backing")))
    }
  }
}

test "a group keeps its shape while it's dragged, and so does the preview of its move" {
  window = each_window()
  floor: List<Text> = ["fish / (train | heron)"]
  tab = open_saved("20", SavedWall { hung: "boat | whale", floor }, window: window)
  tab.hover("Goldfish")
  tab.pointer_down()
  tab.point_at(css("#stage"), 300.0, 150.0)
  expect_whole(tab, ".copy", 3, window_box(window))
  expect_whole(tab, ".preview", 5, tab.bounding_box(css(".preview .backing")))
  tab.pointer_up()
  expect_whole(tab, ".piece", 5, tab.bounding_box(css("#stage .backing")))
}

test "each tag shows its own picture, at its shape" {
  tab = open_saved("24", spiral, window: each(phone, phone_on_its_side))
  for picture in [Picture.fox, :lemons, :peaks, :cat] {
    tag = `[aria-label="Tag for the ` + picture.title + `"]`
    expect tab.attribute(css("{tag} image"), "href") == "./pictures/{picture.name}.svg"
    expect_whole(tab, tag, 1, tab.bounding_box(css("{tag} .card")))
  }
}

test "the small pictures on the placard and in the dialogs have their shapes" {
  solution = notation.write(exhibits[19].wall.answer)
  tab = open_saved("20", SavedWall { solution }, window: each_window())
  expect_whole(tab, ".goal", 2, tab.bounding_box(css(".goal:has(img)")))
  tab.click("All walls")
  expect_whole(tab, ".entry", 5, tab.bounding_box(css(".entry[aria-current] .backing")))
  tab.press("escape")
  tab.click("How to play")
  expect_whole(tab, ".examples", 7, tab.bounding_box(css(".examples")))
}
