// What a screen reader is told about the stage.
import random
import test_tabs { BoundingBox, BrowserTab, css }
import ./rules/museum { exhibits }
import ./rules/pictures { Picture }
import ./rules/samples { sample_board }
import ./state/saved { SavedWall }
import ./support/boards { long_row }
import ./support/boxes { area, bottom, grown }
import ./support/opening { open_saved, phone, usual_windows }
import ./support/playing { move }

with test_tabs

// What's read out after the control's name.
fn told(tab: BrowserTab, name: Str) -> Text { tab.attribute(name, "aria-description") else "" }

test "a picture tells its shape, its place and its group, through a move, Undo and Redo" {
  tab = open_saved("22", SavedWall { hung: "fox / balloon", floor: ["train | moon"] })
  expect told(tab, "Goldfish") == "3 by 2, alone on the floor"
  expect told(tab, "Balloon") == "2 by 3, in the frame"
  expect told(tab, "Train") == "3 by 1, on the floor with the Moon, in a group of 4 by 1"
  move(tab, "Train", "Take apart")
  expect told(tab, "Train") == "3 by 1, alone on the floor"
  tab.click("Undo")
  expect told(tab, "Train") == "3 by 1, on the floor with the Moon, in a group of 4 by 1"
  tab.click("Redo")
  expect told(tab, "Train") == "3 by 1, alone on the floor"
}

fn in_words(label: Str) -> Text { label.replace(":", " by ") }

data Drawn { picture: Picture, box: BoundingBox }

// The pictures that are joined to this one, with no gap on the way. The first is itself.
fn joined_to(first: Drawn, all: [Drawn]) -> List<Drawn> {
  var group: List<Drawn> = [first]
  for _ in all {
    for other in all {
      if not group.has(other) and group.any(it => grown(it.box, 0.5).overlaps(other.box)) {
        group.push(other)
      }
    }
  }

  group
}

// The group's width for a height of one.
fn proportion(group: [Drawn]) -> F64 {
  top = group.map(it => it.box.y).min() else panic("a group has a picture")
  foot = group.map(it => bottom(it.box)).max() else panic("a group has a picture")
  group.map(it => area(it.box)).sum() / ((foot - top) * (foot - top))
}

fn is_label_for(label: Str, group: [Drawn]) -> Bool {
  [width, height] = label.split(':').list().filter_map(it => it.to_float()) else return false
  (proportion(group) * height / width - 1.0).abs() < 0.001
}

// Goes only by where the browser has drawn things, and by the labels that everyone else sees.
fn expect_told_as_drawn(tab: BrowserTab, pictures: [Picture]) {
  frame = tab.bounding_box(css("#stage .backing"))
  group_labels = tab.texts(css(".group-shape"))
  boxes = tab.bounding_boxes(css(".piece image"))
  labels = tab.texts(css(".piece .label"))
  stage = List.filled_by(pictures.size, at => Drawn { picture: pictures[at], box: boxes[at] })
  for at, drawn in stage {
    (said, shape) = (told(tab, drawn.picture.title), in_words(labels[at]))
    group = joined_to(drawn, stage)
    if drawn.box.overlaps(frame) {
      expect said == "{shape}, in the frame"
    } else if group.size == 1 {
      expect said == "{shape}, alone on the floor"
    } else {
      label = group_labels.first_where(it => is_label_for(it, group)) else panic("it has no label")
      expect said.starts_with("{shape}, on the floor with the ")
      expect said.ends_with(", in a group of {in_words(label)}")
      expect pictures.filter(it => said.contains(it.title))
        == group[1..].map(it => it.picture).sorted_by(it => Int(it))
    }
  }

  // A clip or a tag shows the shape of what it would carry.
  for at, label in tab.texts(css(".reach-shape")) {
    handle = css(":nth-child({at + 1} of .fitting) .handle")
    expect told(tab, handle) == "{in_words(label)}, in the frame"
  }
}

test "on any wall, what's told is what's drawn, with a piece in hand and after each step" {
  set_time_limit(3m)
  index = each(0..exhibits.size)
  (puzzle, seed) = (exhibits[index].wall.puzzle, u32(index))
  var saved = SavedWall {}, rng = random.new(seed)
  saved.keep(sample_board(puzzle.pictures, seed), puzzle)
  tab = open_saved("{index + 1}", saved, window: usual_windows[rng.below(usual_windows.size)])
  expect_told_as_drawn(tab, puzzle.pictures)

  tab.press_in(puzzle.pictures[rng.below(puzzle.pictures.size)].title, "enter")
  for key in rng.sample(["left", "right", "up", "down"], 2) { tab.press(key) }

  expect_told_as_drawn(tab, puzzle.pictures)
  for key in [rng.sample(["enter", "d", "a"], 1)[0], "ctrl+z", "ctrl+shift+z"] {
    tab.press(key)
    expect_told_as_drawn(tab, puzzle.pictures)
  }
}

test "a clip or a tag tells the shape that it shows" {
  tab = open_saved("20", long_row, window: phone)
  expect told(tab, "Tag for the Sailboat") == "3 by 2, in the frame"
  expect told(tab, "Clip for the Heron and Sailboat") == "3 by 8, in the frame"
}
