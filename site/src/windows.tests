// What fits and what's in sight, on a phone and in windows of other sizes.
import test_tabs { BrowserTab, css, open_tab, role }
import ./rules/museum { exhibits }
import ./rules/notation { write }
import ./rules/samples { sample_board }
import ./state/painter { Painter }
import ./state/saved { SavedWall }
import ./support/boards { spiral }
import ./support/boxes { is_inside, right, window_box }
import ./support/fake_painter { FakePainter }
import ./support/opening { desktop, each_window, open_saved, phone, phone_on_its_side }
import ./support/playing { ask_for_step, gap, hang_pair, held, hint, in_frame, is_solved }

with test_tabs

test "the page fits a phone, either way up" {
  (width, height) = each((360, 740), (900, 380))
  tab = open_tab("/?wall=24")
  tab.resize(width, height)
  expect tab.attribute(css("#stage"), "viewBox") == "0 0 400 500"
  expect not tab.overflows_horizontally(css("html"))
}

test "half of a phone's screen has room to play" {
  tab = open_tab("/?wall=24")
  tab.resize(390, 380)
  expect tab.bounding_box(css("#stage .backing")).width > 195.0
}

// The sizes are on either side of each one at which the layout changes.
test "in a window of any shape, the frame has room and nothing is cut off at the side" {
  tab = open_tab("/?wall=24")
  for width in [320, 400, 499, 500, 640, 859, 860, 1280] {
    for height in [256, 380, 479, 480, 620, 900] {
      tab.resize(width, height)
      frame = tab.bounding_box(css("#stage .backing"))
      placard = tab.bounding_box(css("aside"))
      expect 3.0 * frame.width > F64(min(width, height)) and not frame.overlaps(placard)
      expect frame.x >= 0.0 and right(placard) <= F64(width)

      // A finger can't scroll by the stage, so some of the placard has to show.
      expect placard.y + 20.0 < F64(height)
    }
  }
}

test "a piece in hand is put back only if a new size changes the stage, and that's no move" {
  tab = open_saved("3", SavedWall {})
  hang_pair(tab, "Fox", "Moon")
  tab.click("Moon")
  tab.resize(1000, 800)
  expect tab.attribute("Moon", "aria-pressed") == "true"
  tab.resize(800, 800)
  expect held(tab) == 0 and gap(tab) == "gap 6:1"
  tab.click("Undo")
  expect in_frame(tab) == ["fox"]
}

// The footer has the hint and the buttons, and is the one thing that's drawn over the placard.
fn expect_all_in_sight(tab: BrowserTab) {
  boxes = [css("#stage"), css(".goal", showing: "Fill the"), css("footer")].map(
    target => tab.bounding_box(target)
  )
  expect tab.bounding_box(css("header")).y == 0.0
  for at, box in boxes {
    expect is_inside(box, window_box(phone)) and boxes[..at].all(other => not other.overlaps(box))
  }
}

test "on the most crowded wall, the hint and all else are in sight, and the steps solve it" {
  set_time_limit(2m)
  tab = open_saved("24", spiral, window: phone)
  ask_for_step(tab)
  given = hint(tab)
  expect given.size == 2 and given[0] == "A dead end. 4 pictures have to come down."
  expect_all_in_sight(tab)
  tab.tap(css("#piece-whale image"))
  expect tab.attribute("Whale", "aria-pressed") == "true" and hint(tab) == given
  expect_all_in_sight(tab)
  tab.tap(css("#piece-whale image"))
  expect tab.attribute("Whale", "aria-pressed") == "false" and hint(tab) == given
  for _ in 0..8 {
    if is_solved(tab) { break }
    ask_for_step(tab)
    expect_all_in_sight(tab)
    tab.click("Do it")
  }

  expect is_solved(tab)
  expect_all_in_sight(tab)
}

test "on any wall, all is in sight with or without a hint, and with or without a piece in hand" {
  set_time_limit(3m)
  index = each(0..exhibits.size)
  puzzle = exhibits[index].wall.puzzle
  var saved = SavedWall {}
  saved.keep(sample_board(puzzle.pictures, u32(index)), puzzle)
  tab = open_saved("{index + 1}", saved, window: phone)
  for _ in 0..3 {
    expect_all_in_sight(tab)
    tab.press_in(puzzle.pictures[0].title, "enter")
    expect_all_in_sight(tab)
    tab.press("escape")
    tab.press("h")
  }
}

test "all is in sight with a step that names all seven pictures" {
  floor: List<Text> = ["((whale / peaks) | lemons | fox) / (lighthouse | dunes)"]
  tab = open_saved("24", SavedWall { hung: "cat", floor }, window: phone)
  ask_for_step(tab)
  expect hint(tab)[1] == "Dock the Whale, Peaks, Lemons, Fox, Lighthouse and Dunes left of the Cat."
  expect_all_in_sight(tab)
}

// Otherwise a second press would miss, and a third might land on "Do it".
test "the Hint button stays where it is as the hint grows" {
  tab = open_saved(each("2", "24"), SavedWall {}, window: each_window())
  before = tab.bounding_box("Hint")
  for _ in 0..2 {
    tab.click("Hint")
    expect tab.bounding_box("Hint") == before
  }
}

test "in a low window, a hint is brought into sight" {
  window = each((390, 380), (1280, 480), phone_on_its_side)
  tab = open_saved("24", spiral, window: window)
  for _ in 0..2 {
    tab.press("h")
    expect is_inside(tab.bounding_box(css("#hint")), window_box((window.0, window.1 + 1)))
  }
}

fn expect_clear_of_the_footer(tab: BrowserTab, window: (Int, Int), target: Str) {
  box = tab.bounding_box(target)
  expect is_inside(box, window_box(window)) and not box.overlaps(tab.bounding_box(css("footer")))
}

test "a finished wall's buttons and a postcard's failure are in sight"
    with Painter = FakePainter {} {
  set_time_limit(2m)
  Painter.is_broken = true
  (number, window) = (each(8, 22, 24), each(phone, desktop))
  hung = write(exhibits[number - 1].wall.answer)
  tab = open_saved("{number}", SavedWall { hung }, window: window)
  for target in ["Next wall", "Save a postcard"] { expect_clear_of_the_footer(tab, window, target) }
  if window == phone { expect_all_in_sight(tab) }

  tab.click("Save a postcard")
  for target in ["Next wall", "Save a postcard", role(:alert)] {
    expect_clear_of_the_footer(tab, window, target)
  }

  if window == phone { expect_all_in_sight(tab) }
}

test "in a low window, a postcard's failure is brought into sight" with Painter = FakePainter {} {
  Painter.is_broken = true
  window = each((320, 640), (1280, 480), phone_on_its_side)
  tab = open_saved("24", SavedWall { hung: write(exhibits[23].wall.answer) }, window: window)
  tab.click("Save a postcard")
  expect_clear_of_the_footer(tab, window, role(:alert))
}
