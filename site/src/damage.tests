// A save that's damaged, before the page opens or while it's open.
import test_tabs { css, open_tab }
import ./support/opening { open_with_save }
import ./support/playing { gap, hang_pair, in_frame, is_solved, move, on_floor, saved_text, tally }

with test_tabs

test "saved text that breaks the rules counts for nothing" {
  block = each("fox | fox", "fox", "fox | cat | moon", "((", "train | ".repeat(50) + "train")
  tab = open_with_save("\{\"1\": \{\"hung\": \"{block}\", \"solution\": \"{block}\"}}")

  // The Fox alone is no solution, but it's a fair start.
  expect tab.address() == "/?wall=1" and on_floor(tab) == if block == "fox" { 1 } else { 2 }
}

test "one wall's damaged save costs no other wall its solution" {
  damaged = each(`{"floor": "x"}`, `{"floor": 7}`, `{"hung": 1e99}`, "null", "[]", `"whale"`)
  tab = open_with_save("\{\"1\": \{\"solution\": \"fox | cat\"}, \"2\": {damaged}}")
  expect tab.address() == "/?wall=2" and tally(tab) == "1/24"
  move(tab, "Whale", "Hang in the frame")
  tab.reload()
  expect gap(tab) == "gap 3:1" and tally(tab) == "1/24"
}

test "a damaged floor leaves the frame as it was, and a damaged frame leaves the floor" {
  tab = open_with_save(`{"3": {"hung": "fox / moon", "floor": 7}}`, address: "/?wall=3")
  expect gap(tab) == "gap 1:1" and on_floor(tab) == 1
  tab.store(:local, "walls", `{"3": {"hung": "fax", "floor": ["moon / lemons"]}}`)
  expect tab.texts(css(".group-shape")) == ["1:2"] and on_floor(tab) == 3
}

test "damage that comes from another tab leaves this one's wall and solution alone" {
  tab = open_tab("/")
  hang_pair(tab, "Fox", "Cat")
  saved = tab.stored(:local, "walls") else panic("nothing was saved")
  tab.store(:local, "walls", `{"2": {"floor": "x"}, ` + saved[1..])
  expect is_solved(tab) and tab.is_enabled("Undo")
  tab.click("Start over")
  tab.reload()
  expect tally(tab) == "1/24"
}

test "what's sound in a damaged wall that comes from another tab is taken in" {
  tab = open_tab("/")
  hang_pair(tab, "Fox", "Cat")
  tab.store(:local, "walls", `{"2": {"hung": "whale", "floor": 7}, ` + saved_text(tab)[1..])
  expect tally(tab) == "1/24" and tab.is_enabled("Undo")
  tab.click("Next wall")
  expect tab.address() == "/?wall=2" and in_frame(tab) == ["whale"] and gap(tab) == "gap 3:1"
}

test "a save that can't be read at all is set aside, and not erased" {
  damaged = each(`{"1": {"solution": "fox | cat"}, "2": {"hu`, `["fox | cat"]`)
  tab = open_with_save(damaged)
  hang_pair(tab, "Fox", "Cat")
  tab.reload()
  expect is_solved(tab) and tab.stored(:local, "walls.unread") == damaged
}

test "an open page mends a save that has become unreadable" {
  tab = open_tab("/")
  hang_pair(tab, "Fox", "Cat")
  tab.store(:local, "walls", "\{", is_heard: each(true, false))
  tab.click("Start over")
  tab.reload()
  expect tally(tab) == "1/24"
}
