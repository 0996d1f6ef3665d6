import test_tabs { css, open_tab, wait }
import ./state/saved { SavedWall }
import ./support/opening { open_saved, open_with_save }
import ./support/playing { ask_for_step, gap, hang_pair, hint, is_solved, move, on_floor, tally }

with test_tabs

const on_the_way = "You're on the way."
const one_down = "A dead end. 1 picture has to come down."

test "one move from an answer of the player's own, the hint is that move" {
  tab = open_saved("23", SavedWall { hung: "(cat / peaks) | (whale / (dunes | teapot))" })
  saved = tab.stored(:local, "walls")
  expect tab.is_visible("Yours is 89:52, too narrow") and hint(tab).is_empty()
  tab.click("Hint")
  expect hint(tab) == [on_the_way] and tab.count("Do it") == 0
  for _ in 0..2 {
    tab.click("Hint")
    expect hint(tab) == [on_the_way, "Dock the Heron right of the Peaks."]
    expect on_floor(tab) == 1 and tab.stored(:local, "walls") == saved
  }

  tab.click("Do it")
  expect is_solved(tab) and tally(tab) == "1/24" and tab.is_focused("Next wall")
  tab.press("h")
  expect hint(tab).is_empty() and tab.is_disabled("Hint")
  tab.click("Undo")
  expect tab.count(css("#piece-heron.on-floor")) == 1 and hint(tab).is_empty()
}

test "a swap mends a full frame that misses a demand" {
  tab = open_saved("19", SavedWall { hung: "balloon | (peaks / (moon | dunes))" })
  ask_for_step(tab)
  expect hint(tab) == ["A dead end, but one swap would mend it.", "Swap the Moon with the Dunes."]
  tab.click("Do it")
  expect is_solved(tab)
}

test "a picture comes down where no swap would do, and that's saved" {
  tab = open_saved("13", SavedWall { hung: "(cat | teapot) / (fox | whale)" })
  ask_for_step(tab)
  expect hint(tab) == [one_down, "Put down the Fox."]
  tab.click("Do it")
  expect hint(tab).is_empty() and tab.is_focused("Hint")
  tab.reload()
  tab.click("Hint")
  expect hint(tab) == [on_the_way] and tab.count(css("#piece-fox.on-floor")) == 1
}

test "two pictures come down one at a time, and two more steps solve the wall" {
  tab = open_saved("23", SavedWall { hung: "((((dunes | heron) / teapot) | peaks) / whale) | cat" })
  ask_for_step(tab)
  expect hint(tab) == ["A dead end. 2 pictures have to come down.", "Put down the Dunes."]
  tab.click("Do it")
  ask_for_step(tab)
  expect hint(tab) == [one_down, "Put down the Heron."]
  tab.click("Do it")
  for _ in 0..2 {
    ask_for_step(tab)
    tab.click("Do it")
  }

  expect is_solved(tab)
}

test "a group on the floor is docked whole, or else taken apart" {
  (hung, group, step, left) = each(
    ("balloon | peaks", "dunes | moon", "Dock the Dunes and Moon above the Peaks.", 0),
    ("balloon | peaks", "moon | dunes", "Take apart the Moon and Dunes.", 2),
    ("", "moon | dunes", "Hang the Moon and Dunes in the frame.", 2),
  )
  tab = open_saved("19", SavedWall { hung, floor: [group] })
  ask_for_step(tab)
  expect hint(tab) == [on_the_way, step]
  tab.click("Do it")
  expect on_floor(tab) == left and tab.count(css(".group-shape")) == 0
}

test "another tab's move takes the hint away" {
  tab = open_saved("5", SavedWall { hung: "balloon / dunes / lighthouse" })
  ask_for_step(tab)
  expect hint(tab) == [one_down, "Put down the Lighthouse."]
  open_tab("/?wall=5").click("Start over")
  expect on_floor(tab) == 3 and hint(tab).is_empty() and tab.count("Do it") == 0
}

test "asking neither mends nor sets aside a damaged save, and doesn't begin a new one" {
  saved: Text? = each(none, `{"5": {"hung": "dunes", "floor": 7}}`, `{"5": {"hu`)
  tab = open_with_save(saved, address: "/?wall=5")
  keys = tab.stored_keys(:local)
  ask_for_step(tab)
  expect hint(tab).size == 2
  expect tab.stored(:local, "walls") == saved and tab.stored_keys(:local) == keys
}

test "Do it moves nothing if another tab has changed the board unheard" {
  tab = open_saved("5", SavedWall { hung: "balloon / dunes / lighthouse" })
  ask_for_step(tab)
  others = `{"5": {"hung": "lighthouse | dunes"}}`
  tab.store(:local, "walls", others, is_heard: false)
  tab.click("Do it")
  expect on_floor(tab) == 1 and hint(tab).is_empty() and tab.stored(:local, "walls") == others
}

test "a hint goes when the board changes, and doesn't come back with it" {
  (change, change_back): (List<Text>, Text) = each(
    (["Lemons", "Dock below the Moon"], "Undo"),
    (["Undo"], "Redo"),
    (["Redo"], "Undo"),
    (["Start over"], "Undo"),
  )
  tab = open_tab("/?wall=3")
  hang_pair(tab, "Fox", "Moon")
  move(tab, "Lemons", "Dock left of the Fox and Moon")
  tab.click("Undo")
  ask_for_step(tab)
  for target in change { tab.click(target) }

  expect hint(tab).is_empty()
  tab.click(change_back)
  expect gap(tab) == "gap 6:1" and hint(tab).is_empty()
  tab.click("Hint")
  expect hint(tab) == [on_the_way]
}

test "a hint goes when the player leaves the wall, but not when another wall is played elsewhere" {
  tab = open_tab("/?wall=3")
  ask_for_step(tab)
  move(open_tab("/?wall=2"), "Whale", "Hang in the frame")
  expect hint(tab) == [on_the_way, "Hang the Fox in the frame."]
  tab.click("All walls")
  tab.click(css(`.entry[href="?wall=4"]`))
  expect hint(tab).is_empty()
  tab.back()
  expect tab.texts(css("h2")) == ["Three Squares"] and hint(tab).is_empty()
}

test "a hint is about the board before a piece was picked up, and outlasts putting it back" {
  tab = open_saved("13", SavedWall { hung: "(cat | teapot) / (fox | whale)" })
  tab.click("Fox")
  tab.click("Hint")
  tab.press("h")
  tab.press("left")
  expect on_floor(tab) == 1 and hint(tab) == [one_down, "Put down the Fox."]
  if each(true, false) { tab.press("escape") } else { tab.click("Dock left of the Whale") }
  expect on_floor(tab) == 0 and hint(tab) == [one_down, "Put down the Fox."]
}

test "with another piece in hand, Do it puts that back and makes only its own step" {
  tab = open_saved("13", SavedWall { hung: "(cat | teapot) / (fox | whale)" })
  ask_for_step(tab)
  move(tab, "Cat", "Do it")
  expect on_floor(tab) == 1 and tab.count(css("#piece-fox.on-floor")) == 1
  expect tab.count(css(".dot")) == 0
}

test "a screen reader is told the verdict and the step, by a status that was already there" {
  tab = open_tab("/?wall=2")
  status = css(`#hint [role="status"]`)
  expect tab.attribute(status, "role") == "status"
  tab.press("h")
  expect tab.texts(status) == [on_the_way]
  tab.press("h")
  expect tab.has_text(status, "Hang the Whale in the frame.") and not tab.has_text(status, "Do it")
}

test "one press of a key takes one hint, whichever key it is and however long it's held" {
  (focus, key): (Str?, Str) =
    each((none, "h"), ("Cat", "h"), ("Hint", "h"), ("Hint", "enter"), ("Hint", "space"))
  tab = open_tab("/?wall=24")
  if focus is some(target) { tab.focus(target) }
  for presses in 1..=2 {
    tab.key_down(key)
    for _ in 0..3 {
      wait(40ms)
      tab.key_repeat(key)
    }

    tab.key_up(key)
    expect hint(tab).size == presses
  }
}
