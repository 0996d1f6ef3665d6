import test_tabs { BrowserTab, css, open_tab }
import ./support/opening { open_with_save }
import ./support/playing { gap, hang_pair, hint, is_solved, move, on_floor, tally }

with test_tabs

test "moves and starting over can be undone and redone" {
  tab = open_tab("/")
  expect tab.is_disabled("Undo") and tab.is_disabled("Start over")
  hang_pair(tab, "Fox", "Cat")
  tab.click("Start over")
  expect on_floor(tab) == 2
  tab.click("Undo")
  expect is_solved(tab)
  tab.click("Undo")
  expect gap(tab) == "gap 2:3"
  tab.click("Redo")
  expect is_solved(tab)
}

test "putting a picture back where it was costs no Redo" {
  tab = open_tab("/?wall=3")
  hang_pair(tab, "Fox", "Moon")
  move(tab, "Lemons", "Dock right of the Fox and Moon")
  tab.click("Start over")
  tab.click("Undo")
  move(tab, "Fox", "Dock left of the Moon and Lemons")
  expect tab.is_enabled("Redo")
  tab.click("Undo")
  expect on_floor(tab) == 1
}

test "Undo with a picture in hand lets go of it" {
  tab = open_tab("/")
  move(tab, "Fox", "Hang in the frame")
  tab.click("Cat")
  tab.press("ctrl+z")
  expect on_floor(tab) == 2 and tab.count(css(".dot")) == 0
}

test "a reload keeps the frame and the groups on the floor, as they were after an undo" {
  tab = open_tab("/?wall=3")
  move(tab, "Moon", "Dock above the Lemons")
  move(tab, "Fox", "Hang in the frame")
  move(tab, "Moon", "Dock left of the Fox")
  tab.click("Undo")
  tab.reload()
  expect gap(tab) == "gap 1:2" and tab.texts(css(".group-shape")) == ["1:2"]
}

test "a returning player starts at the first wall that they haven't solved" {
  tab = open_tab("/")
  hang_pair(tab, "Fox", "Cat")
  tab.click("Start over")
  tab.visit("/")
  expect tab.address() == "/?wall=2"
}

test "saved text that breaks the rules counts for nothing" {
  block = each("fox | fox", "fox", "fox | cat | moon", "((", "train | ".repeat(50) + "train")
  tab = open_with_save("\{\"1\": \{\"hung\": \"{block}\", \"solution\": \"{block}\"}}")

  // The Fox alone is no solution, but it's a fair start.
  expect tab.address() == "/?wall=1" and on_floor(tab) == if block == "fox" { 1 } else { 2 }
}

test "one wall's damaged save costs no other wall its solution" {
  damaged = each(`{"hints": "x"}`, `{"floor": 7}`, `{"hints": 1e99}`, "null", "[]", `"whale"`)
  tab = open_with_save("\{\"1\": \{\"solution\": \"fox | cat\"}, \"2\": {damaged}}")
  expect tab.address() == "/?wall=2" and tally(tab) == "1/24"
  move(tab, "Whale", "Hang in the frame")
  tab.reload()
  expect gap(tab) == "gap 3:1" and tally(tab) == "1/24"
}

test "a damaged floor leaves the frame as it was, and a damaged frame leaves the floor" {
  tab = open_with_save(`{"3": {"hung": "fox / moon", "floor": 7}}`, address: "/?wall=3")
  expect gap(tab) == "gap 1:1" and on_floor(tab) == 1
  tab.store(:local, "walls", `{"3": {"hung": "fax", "floor": ["moon / lemons"]}}`)
  expect tab.texts(css(".group-shape")) == ["1:2"] and on_floor(tab) == 3
}

test "damage that comes from another tab leaves this one's wall and solution alone" {
  tab = open_tab("/")
  hang_pair(tab, "Fox", "Cat")
  saved = tab.stored(:local, "walls") else panic("nothing was saved")
  tab.store(:local, "walls", `{"2": {"hints": "x"}, ` + saved[1..])
  expect is_solved(tab) and tab.is_enabled("Undo")
  tab.click("Start over")
  tab.reload()
  expect tally(tab) == "1/24"
}

test "a save that can't be read at all is set aside, and not erased" {
  damaged = each(`{"1": {"solution": "fox | cat"}, "2": {"hu`, `["fox | cat"]`)
  tab = open_with_save(damaged)
  hang_pair(tab, "Fox", "Cat")
  tab.reload()
  expect is_solved(tab) and tab.stored(:local, "walls.unread") == damaged
}

test "a saved count of hints that's out of range breaks nothing" {
  hints = each("-9223372036854775808", "9223372036854775807")
  tab = open_with_save("\{\"5\": \{\"hints\": {hints}}}", address: "/?wall=5")
  tab.press_in("Dunes", "h")
  expect hint(tab) == ["You're on the way."]
}

test "the game goes on when nothing can be saved" {
  tab = open_tab("/")
  tab.set_storage_full(true)
  hang_pair(tab, "Fox", "Cat")
  expect is_solved(tab)
}

test "what couldn't be saved is saved with the next move that can be" {
  tab = open_tab("/")
  hang_pair(tab, "Fox", "Cat")
  tab.click("Next wall")
  tab.set_storage_full(true)
  move(tab, "Whale", "Hang in the frame")
  move(tab, "Train", "Dock above the Whale")
  tab.click("Next wall")
  tab.set_storage_full(false)
  move(tab, "Fox", "Hang in the frame")
  tab.reload()
  expect tally(tab) == "2/24" and on_floor(tab) == 2
}

test "an open page mends a save that has become unreadable" {
  tab = open_tab("/")
  hang_pair(tab, "Fox", "Cat")
  tab.store(:local, "walls", "\{", is_heard: each(true, false))
  tab.click("Start over")
  tab.reload()
  expect tally(tab) == "1/24"
}

test "two tabs on one wall share its moves, and a third on another wall disturbs neither" {
  (first, second, third) = (open_tab("/"), open_tab("/"), open_tab("/?wall=2"))
  move(first, "Fox", "Hang in the frame")
  move(third, "Whale", "Hang in the frame")
  expect first.is_enabled("Undo")
  move(second, "Cat", "Dock right of the Fox")
  expect is_solved(first) and first.is_disabled("Undo")
  third.reload()
  expect gap(third) == "gap 3:1"
}

// A tab that's frozen, or kept for the Back button, doesn't hear of other tabs' saves.
test "a move isn't taken back by a save of another wall that the tab hadn't heard of" {
  tab = open_tab("/?wall=3")
  move(tab, "Fox", "Hang in the frame")
  saved = tab.stored(:local, "walls") else panic("nothing was saved")
  tab.store(:local, "walls", `{"1": {"solution": "fox | cat"}, ` + saved[1..], is_heard: false)
  move(tab, "Moon", "Dock below the Fox")
  expect gap(tab) == "gap 1:1" and tab.is_enabled("Undo")
  expect tally(tab) == "1/24"
}

// What's in the frame and on the floor, and how many lines of a hint show.
fn seen(tab: BrowserTab) -> (Text, Int, Int) { (gap(tab), on_floor(tab), hint(tab).size) }

// Each thing that reads the save first, with what it leaves once the Fox is hung and a second move
// is undone.
const saving_steps: List<(List<Text>, (Text, Int, Int))> = [
  (["Moon", "Dock below the Fox"], ("gap 1:1", 1, 0)),
  (["Undo"], ("", 3, 0)),
  (["Redo"], ("gap 6:1", 1, 0)),
  (["Start over"], ("", 3, 0)),
  (["Hint"], ("gap 1:2", 2, 1)),
]

test "whatever is done after an unheard save, the page shows what's saved, and loses no work" {
  (clicks, outcome) = saving_steps[each(0..saving_steps.size)]
  is_this_wall = each(false, true)
  tab = open_tab("/?wall=3")
  hang_pair(tab, "Fox", "Moon")
  tab.click("Undo")
  others: Text = if is_this_wall {
    `{"3": {"hung": "moon / lemons / fox", "hints": 2}}`
  } else {
    `{"1": {"hints": 1}, "3": {"hung": "fox", "floor": ["moon", "lemons"]}}`
  }

  tab.store(:local, "walls", others, is_heard: false)
  for target in clicks { tab.click(target) }

  expected = if is_this_wall { (Text("gap 7:6"), 0, 0) } else { outcome }
  expect seen(tab) == expected
  tab.reload()
  expect seen(tab) == (expected.0, expected.1, 0)
}
