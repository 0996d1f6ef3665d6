import test_tabs { css, open_blank_tab, open_tab }
import ./playing { gap, hang_pair, is_solved, move, on_floor }

with test_tabs

test "moves and starting over can be undone and redone" {
  tab = open_tab("/")
  expect tab.is_disabled("Undo") and tab.is_disabled("Start over")
  hang_pair(tab, "Fox", "Cat")
  tab.click("Start over")
  expect on_floor(tab) == 2
  tab.click("Undo")
  expect is_solved(tab)
  tab.click("Undo")
  expect gap(tab) == "gap 2:3"
  tab.click("Redo")
  expect is_solved(tab)
}

test "Undo with a picture in hand lets go of it" {
  tab = open_tab("/")
  move(tab, "Fox", "Hang in the frame")
  tab.click("Cat")
  tab.press("ctrl+z")
  expect on_floor(tab) == 2 and tab.count(css(".dot")) == 0
}

test "a reload keeps the frame and the groups on the floor, as they were after an undo" {
  tab = open_tab("/?wall=3")
  move(tab, "Moon", "Dock above the Lemons")
  move(tab, "Fox", "Hang in the frame")
  move(tab, "Moon", "Dock left of the Fox")
  tab.click("Undo")
  tab.reload()
  expect gap(tab) == "gap 1:2" and tab.texts(css(".group-shape")) == ["1:2"]
}

test "a returning player starts at the first wall that they haven't solved" {
  tab = open_tab("/")
  hang_pair(tab, "Fox", "Cat")
  tab.click("Start over")
  tab.visit("/")
  expect tab.address() == "/?wall=2"
}

test "saved text that breaks the rules counts for nothing" {
  block = each("fox | fox", "fox", "fox | cat | moon", "((", "train | ".repeat(50) + "train")
  tab = open_blank_tab()
  tab.store(:local, "walls", "\{\"1\": \{\"hung\": \"{block}\", \"solution\": \"{block}\"}}")
  tab.visit("/")
  expect tab.address() == "/?wall=1" and on_floor(tab) == 2
}

test "the game goes on when nothing can be saved" {
  tab = open_tab("/")
  tab.set_storage_full(true)
  hang_pair(tab, "Fox", "Cat")
  expect is_solved(tab)
}

test "two tabs on one wall share its moves, and a third on another wall disturbs neither" {
  (first, second, third) = (open_tab("/"), open_tab("/"), open_tab("/?wall=2"))
  move(first, "Fox", "Hang in the frame")
  move(third, "Whale", "Hang in the frame")
  expect first.is_enabled("Undo")
  move(second, "Cat", "Dock right of the Fox")
  expect is_solved(first) and first.is_disabled("Undo")
  third.reload()
  expect gap(third) == "gap 3:1"
}
