// Several tabs that share one save. Where the storage fills up, see full_storage.tests.
import test_tabs { BrowserTab, open_tab }
import ./support/playing { gap, hang_pair, hint, in_frame, is_solved, move, on_floor, tally }

with test_tabs

test "two tabs on one wall share its moves, and a third on another wall disturbs neither" {
  (first, second, third) = (open_tab("/"), open_tab("/"), open_tab("/?wall=2"))
  move(first, "Fox", "Hang in the frame")
  move(third, "Whale", "Hang in the frame")
  expect first.is_enabled("Undo")
  move(second, "Cat", "Dock right of the Fox")
  expect is_solved(first) and first.is_disabled("Undo")
  third.reload()
  expect gap(third) == "gap 3:1"
}

// A tab that's frozen, or kept for the Back button, doesn't hear of other tabs' saves.
test "a move isn't taken back by a save of another wall that the tab hadn't heard of" {
  tab = open_tab("/?wall=3")
  move(tab, "Fox", "Hang in the frame")
  saved = tab.stored(:local, "walls") else panic("nothing was saved")
  tab.store(:local, "walls", `{"1": {"solution": "fox | cat"}, ` + saved[1..], is_heard: false)
  move(tab, "Moon", "Dock below the Fox")
  expect gap(tab) == "gap 1:1" and tab.is_enabled("Undo")
  expect tally(tab) == "1/24"
}

// What's in the frame and on the floor, and how many lines of a hint show.
fn seen(tab: BrowserTab) -> (Text, Int, Int) { (gap(tab), on_floor(tab), hint(tab).size) }

// Each thing that reads the save first, with what it leaves once the Fox is hung and a second move
// is undone.
const saving_steps: List<(List<Text>, (Text, Int, Int))> = [
  (["Moon", "Dock below the Fox"], ("gap 1:1", 1, 0)),
  (["Undo"], ("", 3, 0)),
  (["Redo"], ("gap 6:1", 1, 0)),
  (["Start over"], ("", 3, 0)),
  (["Hint"], ("gap 1:2", 2, 1)),
]

test "whatever is done after an unheard save, the page shows what's saved, and loses no work" {
  (clicks, outcome) = saving_steps[each(0..saving_steps.size)]
  is_this_wall = each(false, true)
  tab = open_tab("/?wall=3")
  hang_pair(tab, "Fox", "Moon")
  tab.click("Undo")
  others: Text = if is_this_wall {
    `{"3": {"hung": "moon / lemons / fox"}}`
  } else {
    `{"1": {"hung": "cat"}, "3": {"hung": "fox", "floor": ["moon", "lemons"]}}`
  }

  tab.store(:local, "walls", others, is_heard: false)
  for target in clicks { tab.click(target) }

  expected = if is_this_wall { (Text("gap 7:6"), 0, 0) } else { outcome }
  expect seen(tab) == expected
  tab.reload()
  expect seen(tab) == (expected.0, expected.1, 0)
}

// Two tabs that save at the same instant can each miss the other's save.
test "a solved wall that another tab's save leaves out is saved again with the next move" {
  others = each(`{"8": {"hung": "whale"}}`, `{"1": {"hung": "cat"}, "8": {"hung": "whale"}}`)
  tab = open_tab("/?wall=1")
  hang_pair(tab, "Fox", "Cat")
  tab.click("Next wall")
  tab.store(:local, "walls", others)
  move(tab, "Train", "Hang in the frame")
  expect tally(open_tab("/")) == "1/24" and in_frame(open_tab("/?wall=8")) == ["whale"]
}
