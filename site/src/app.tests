// Moves that are made by clicking, and what the stage and the placard show of them.
import test_tabs { css, open_tab, role }
import ./state/saved { SavedWall }
import ./support/opening { open_saved }
import ./support/playing { gap, hang_pair, is_solved, met, move, on_floor }

with test_tabs

test "the first wall has an empty frame, and two pictures with their shapes" {
  tab = open_tab(each("/", "/?wall=nonsense"))
  expect tab.is_visible(role(:img, "A frame of 5:3"))
  expect tab.texts(css(".piece")) == ["1:1", "2:3"]
}

test "the gap shows its own shape, until it's filled" {
  tab = open_tab("/")
  move(tab, "Fox", "Hang in the frame")
  expect gap(tab) == "gap 2:3"
  move(tab, "Cat", "Dock below the Fox")
  expect gap(tab) == "gap 19:15"
  move(tab, "Cat", "Dock left of the Fox")
  expect gap(tab) == ""
}

test "a group that's made on the floor is hung in one piece" {
  tab = open_tab("/?wall=3")
  move(tab, "Moon", "Dock above the Lemons")
  expect on_floor(tab) == 3 and tab.texts(css(".group-shape")) == ["1:2"]
  move(tab, "Lemons", "Hang in the frame")
  expect on_floor(tab) == 1 and gap(tab) == "gap 1:1"
}

test "a clip carries both of the pictures that it joins" {
  tab = open_tab("/?wall=4")
  hang_pair(tab, "Sailboat", "Peaks")
  move(tab, "Fox", "Dock right of the Sailboat and Peaks")
  move(tab, "Clip for the Sailboat and Peaks", "Dock above the Fox")
  expect on_floor(tab) == 0 and gap(tab) == ""
}

test "a picture from the floor swaps with one in the frame" {
  tab = open_tab("/")
  move(tab, "Fox", "Hang in the frame")
  move(tab, "Cat", "Swap with the Fox")
  expect on_floor(tab) == 1 and gap(tab) == "gap 1:1"
}

test "a group has dots only for docking, and a single picture has them for swapping too" {
  tab = open_saved("8", SavedWall { hung: "heron | whale", floor: ["cat | teapot"] })
  tab.click("Cat")
  expect tab.count(css(".dot")) == 9 and tab.count(css(".dot.swap")) == 0
  tab.click("Take apart")
  tab.click("Cat")
  expect tab.count(css(".dot")) == 15 and tab.count(css(".dot:not(.swap, .minor)")) == 9
  expect tab.count(css(".dot.swap")) == 2
  expect tab.count(css(`.dot.minor[aria-label$="the Teapot"]`)) == 4
}

test "a second click puts a picture back, and a click on another takes that one instead" {
  tab = open_tab("/")
  move(tab, "Fox", "Hang in the frame")
  tab.click("Fox")
  expect on_floor(tab) == 2
  tab.click("Fox")
  expect on_floor(tab) == 1
  tab.click("Fox")
  tab.click("Cat")
  expect on_floor(tab) == 1 and tab.attribute("Cat", "aria-pressed") == "true"
}

test "a wall is solved in either order, and stops being solved when a picture is lifted" {
  (left, right) = each(("Fox", "Cat"), ("Cat", "Fox"))
  tab = open_tab("/")
  expect not is_solved(tab) and met(tab).is_empty()
  hang_pair(tab, left, right)
  expect is_solved(tab) and met(tab) == ["Hang both pictures", "Fill the 5:3 frame"]
  tab.click("Cat")
  expect not is_solved(tab)
}

test "a full frame isn't solved until its demand is met" {
  tab = open_tab("/?wall=19")
  hang_pair(tab, "Dunes", "Moon")
  move(tab, "Peaks", "Dock above the Dunes and Moon")
  move(tab, "Balloon", "Dock right of the Peaks, Dunes and Moon")
  expect met(tab) == ["Hang all 4 pictures", "Fill the 5:3 frame"] and not is_solved(tab)
  expect tab.is_visible("They share no edge") and tab.count(css(".demand.met")) == 0
  expect tab.count(css("#piece-balloon .demand, #piece-dunes .demand")) == 2
  move(tab, "Moon", "Swap with the Dunes")
  expect tab.count(css(".demand.met")) == 2
  expect is_solved(tab) and met(tab).last() == "Make the Balloon touch the Dunes"
}

test "the placard tells what a move would make, before it's made" {
  tab = open_tab("/?wall=3")
  hang_pair(tab, "Fox", "Moon")
  tab.click("Lemons")
  expect tab.texts(css(".holding")) == ["You're holding the Lemons. Choose a dot."]
  tab.focus("Dock below the Fox and Moon")
  expect tab.texts(css(".holding")) == ["Dock below the Fox and Moon, to make 2:3"]
  expect tab.count(css(".preview image")) == 3
}

test "a clip knows its group's shape, and the group can be taken apart" {
  tab = open_tab("/?wall=6")
  hang_pair(tab, "Goldfish", "Moon")
  move(tab, "Lemons", "Dock below the Moon")
  expect tab.texts(css(".reach-shape")) == ["1:2", "2:1"]
  move(tab, "Clip for the Moon and Lemons", "Put down")
  expect on_floor(tab) == 3 and tab.count(css(".group-shape")) == 1
  move(tab, "Moon", "Take apart")
  expect on_floor(tab) == 3 and tab.count(css(".group-shape")) == 0
}

// The Moon covers 460 to 760 across the stage, and 174 down to 474.
test "the outline is round the target, and the bar is on the side that's aimed at" {
  (dot, bar) = each(
    ("Dock below the Moon", "460 469.5 300 9"),
    ("Dock above the Moon", "460 169.5 300 9"),
    ("Dock left of the Fox and Moon", "155.5 174 9 300"),
  )
  tab = open_tab("/?wall=3")
  hang_pair(tab, "Fox", "Moon")
  tab.click("Lemons")
  tab.focus(dot)
  drawn = ["x", "y", "width", "height"].filter_map(name => tab.attribute(css(".bar"), name))
  expect drawn.join(" ") == bar
  expect tab.attribute(css(".outline"), "width") == if dot.contains("Fox") { "600" } else { "300" }
}

test "a group on the floor is told by its shape, and isn't previewed in the frame" {
  tab = open_tab("/?wall=3")
  tab.click("Lemons")
  tab.focus("Dock left of the Moon")
  expect tab.texts(css(".holding")) == ["Dock left of the Moon, to make 2:1"]
  expect tab.count(css(".preview")) == 0
}
