// When a postcard is offered, what it's called, and what happens if it can't be made.
import tasks
import test_tabs { BrowserTab, css, open_tab, wait }
import ./state/painter { Painter }
import ./state/saved { SavedWall }
import ./support/fake_painter { FakePainter }
import ./support/opening { open_saved }
import ./support/playing { hang_pair, is_solved, move, on_floor, tally }

with test_tabs

const button = "Save a postcard"
const failure = "The postcard couldn't be made."

fn names(tab: BrowserTab) -> List<Text> { tab.downloads().map(file => file.name) }

fn received(tab: BrowserTab) -> List<Text> {
  tab.downloads().map(file => "{file.name}: {file.text()}")
}

// A click doesn't return until the painter has answered, so the other steps are taken beside it.
fn press_and_meanwhile(tab: BrowserTab, steps: fn()) {
  _ = tasks.all(
    () => tab.click(button),
    () => {
      _ = tasks.sleep(100ms)
      steps()
    },
  )
}

fn solve_wall_3() -> BrowserTab {
  tab = open_tab("/?wall=3")
  hang_pair(tab, "Fox", "Moon")
  move(tab, "Lemons", "Dock below the Moon")
  tab
}

test "a postcard is offered just when the placard says that there's no gap" {
  tab = solve_wall_3()
  expect is_solved(tab) and tab.is_visible(button)
  expect tab.texts(css("button.primary")) == ["Next wall"]
  tab.click("Fox")
  expect not is_solved(tab) and not tab.is_visible(button)
  tab.press("escape")
  expect tab.is_visible(button)
  tab.click("Start over")
  expect tally(tab) == "1/24" and not tab.is_visible(button)
}

test "a full frame that misses a demand has no postcard" {
  hung = "(fox | train) / ((balloon / moon) | fish | lighthouse)"
  tab = open_saved("22", SavedWall { hung })
  expect tab.is_visible("Yours is 3:2, an exact fit") and not tab.is_visible(button)
}

test "a postcard is named after its wall's address" {
  (key, hung) = each(
    ("3", "fox | (moon / lemons)"),
    ("small-27", "lighthouse | ((whale | dunes) / teapot)"),
    ("2027-02-24", "(peaks | boat) / (dunes | (fish / train))"),
  )
  tab = open_saved(key, SavedWall { hung })
  tab.click(button)
  wait(1s)
  expect names(tab) == ["wall-{key}.png"]
}

test "making a postcard leaves the save, Undo and Redo as they were" {
  tab = solve_wall_3()
  tab.click("Start over")
  tab.click("Undo")
  saved = tab.stored(:local, "walls")
  tab.click(button)
  wait(1s)
  expect names(tab) == ["wall-3.png"] and is_solved(tab) and tab.stored(:local, "walls") == saved
  tab.click("Redo")
  expect on_floor(tab) == 3
  tab.click("Undo")
  tab.click("Undo")
  expect tab.count(css("#piece-lemons.on-floor")) == 1 and on_floor(tab) == 1
}

test "a key that's held down on the button downloads one file" {
  key = each("enter", "space")
  tab = solve_wall_3()
  tab.focus(button)
  tab.key_down(key)
  for _ in 0..5 {
    wait(400ms)
    tab.key_repeat(key)
  }

  tab.key_up(key)
  wait(2s)
  expect names(tab) == ["wall-3.png"]
}

test "a postcard is of the wall at the press, whatever comes next" with Painter = FakePainter {} {
  set_time_limit(2m)
  tab = solve_wall_3()
  other = open_tab("/?wall=3")
  next = each(0..4)
  press_and_meanwhile(tab, () => {
    match next {
      0 => tab.click("Next wall")
      1 => tab.click("Start over")
      2 => move(tab, "Fox", "Swap with the Moon")
      else => other.click("Start over")
    }

    expect names(tab).is_empty()
  })

  expect received(tab) == ["wall-3.png: fox moon lemons"]
}

test "a press counts while another postcard is being made" with Painter = FakePainter {} {
  tab = solve_wall_3()
  press_and_meanwhile(tab, () => {
    move(tab, "Fox", "Swap with the Moon")
    expect names(tab).is_empty()
    tab.click(button)
  })

  expect received(tab) == ["wall-3.png: fox moon lemons", "wall-3.png: moon fox lemons"]
}

test "a failure is told each time, and can be tried again" with Painter = FakePainter {} {
  Painter.is_broken = true
  tab = solve_wall_3()
  saved = tab.stored(:local, "walls")
  for _ in 0..2 {
    press_and_meanwhile(tab, () => { expect not tab.is_visible(failure) })
    expect tab.texts(css(`aside [role="alert"]`)) == [failure] and tab.is_focused(button)
  }

  expect names(tab).is_empty() and tab.stored(:local, "walls") == saved
  Painter.is_broken = false
  tab.click(button)
  expect received(tab) == ["wall-3.png: fox moon lemons"] and not tab.is_visible(failure)
}

test "a picture that never comes is a failure too" with Painter = FakePainter {} {
  tab = solve_wall_3()
  Painter.paint.answer_next(:timed_out)
  tab.click(button)
  wait(31s)
  expect tab.is_visible(failure) and names(tab).is_empty()
}

test "a failure is told after moving on, and goes with the board" with Painter = FakePainter {} {
  Painter.is_broken = true
  tab = solve_wall_3()
  press_and_meanwhile(tab, () => tab.click("Next wall"))
  expect tab.address() == "/?wall=4" and tab.is_visible(failure)
  if each(true, false) { tab.back() } else { move(tab, "Fox", "Hang in the frame") }
  expect not tab.is_visible(failure)
}
