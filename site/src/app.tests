import test_tabs { css, open_tab, role }
import ./playing { gap, hang_pair, move, on_floor }

with test_tabs

test "the first wall has an empty frame, and two pictures with their shapes" {
  tab = open_tab(each("/", "/?wall=nonsense"))
  expect tab.is_visible(role(:img, "A frame of 5:3"))
  expect tab.texts(css(".piece")) == ["1:1", "2:3"]
}

test "the gap shows its own shape, until it's filled" {
  tab = open_tab("/")
  move(tab, "Fox", "Hang in the frame")
  expect gap(tab) == "gap 2:3"
  move(tab, "Cat", "Dock below the Fox")
  expect gap(tab) == "gap 19:15"
  move(tab, "Cat", "Dock left of the Fox")
  expect gap(tab) == ""
}

test "a group that's made on the floor is hung in one piece" {
  tab = open_tab("/?wall=3")
  move(tab, "Moon", "Dock above the Lemons")
  expect on_floor(tab) == 3
  move(tab, "Lemons", "Hang in the frame")
  expect on_floor(tab) == 1 and gap(tab) == "gap 1:1"
}

test "a clip carries both of the pictures that it joins" {
  tab = open_tab("/?wall=4")
  hang_pair(tab, "Sailboat", "Peaks")
  move(tab, "Fox", "Dock right of the Sailboat and Peaks")
  move(tab, "Clip for the Sailboat and Peaks", "Dock above the Fox")
  expect on_floor(tab) == 0 and gap(tab) == ""
}

test "a picture from the floor swaps with one in the frame" {
  tab = open_tab("/")
  move(tab, "Fox", "Hang in the frame")
  move(tab, "Cat", "Swap with the Fox")
  expect on_floor(tab) == 1 and gap(tab) == "gap 1:1"
}

test "a second click puts a picture back, and a click on another takes that one instead" {
  tab = open_tab("/")
  move(tab, "Fox", "Hang in the frame")
  tab.click("Fox")
  expect on_floor(tab) == 2
  tab.click("Fox")
  expect on_floor(tab) == 1
  tab.click("Fox")
  tab.click("Cat")
  expect on_floor(tab) == 1 and tab.attribute("Cat", "aria-pressed") == "true"
}
