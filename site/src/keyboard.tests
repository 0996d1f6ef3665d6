import test_tabs { css, open_tab }
import ./support/playing { gap, hang_pair, is_solved, on_floor }

with test_tabs

test "a wall is solved by the keyboard alone" {
  tab = open_tab("/?wall=2")
  tab.press_in("Whale", "enter")
  tab.press("enter")
  tab.press_in("Train", "space")
  expect tab.name_of(css(".aimed")) == "Dock above the Whale"
  tab.press("down")
  expect tab.name_of(css(".aimed")) == "Swap with the Whale"
  tab.press("down")
  expect tab.name_of(css(".aimed")) == "Dock below the Whale"
  tab.press("enter")
  expect is_solved(tab) and tab.is_focused("Train")
}

test "keys put a piece back, put it down, and undo and redo that" {
  tab = open_tab("/")
  hang_pair(tab, "Fox", "Cat")
  tab.press_in("Cat", "enter")
  tab.press("escape")
  expect is_solved(tab)
  tab.press_in("Cat", "enter")
  tab.press("d")
  expect gap(tab) == "gap 2:3"
  tab.press("ctrl+z")
  expect is_solved(tab)
  tab.press("ctrl+shift+z")
  expect gap(tab) == "gap 2:3"
}

test "a group is lifted by its clip, and hung again or taken apart" {
  tab = open_tab("/?wall=3")
  hang_pair(tab, "Fox", "Moon")
  tab.press_in("Clip for the Fox and Moon", "enter")
  expect on_floor(tab) == 3
  tab.press("enter")
  expect gap(tab) == "gap 6:1"
  tab.press_in("Clip for the Fox and Moon", "enter")
  tab.press("a")
  expect on_floor(tab) == 3 and tab.is_disabled("Start over")
}

test "Enter that's held down picks a picture up, and does no more" {
  tab = open_tab("/")
  tab.focus("Fox")
  tab.key_down("enter")
  tab.key_repeat("enter")
  expect tab.is_visible("Hang in the frame")
}
