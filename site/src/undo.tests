// Undo and Redo.
import test_tabs { css, open_tab }
import ./rules/edges
import ./rules/notation { block_of }
import ./state/saved { SavedWall }
import ./support/opening { open_saved }
import ./support/playing { dot_for, gap, hang_pair, is_solved, move, on_floor }
import ./views/wording { names }

with test_tabs

test "moves and starting over can be undone and redone" {
  tab = open_tab("/")
  expect tab.is_disabled("Undo") and tab.is_disabled("Start over")
  hang_pair(tab, "Fox", "Cat")
  tab.click("Start over")
  expect on_floor(tab) == 2
  tab.click("Undo")
  expect is_solved(tab)
  tab.click("Undo")
  expect gap(tab) == "gap 2:3"
  tab.click("Redo")
  expect is_solved(tab)
}

test "putting a picture back where it was costs no Redo" {
  tab = open_tab("/?wall=3")
  hang_pair(tab, "Fox", "Moon")
  move(tab, "Lemons", "Dock right of the Fox and Moon")
  tab.click("Start over")
  tab.click("Undo")
  move(tab, "Fox", "Dock left of the Moon and Lemons")
  expect tab.is_enabled("Redo")
  tab.click("Undo")
  expect on_floor(tab) == 1
}

test "a picture or a group that's put back where it was leaves nothing to undo" {
  set_time_limit(2m)
  hung: Text = each("fox | moon | fish | train", "(fox / moon / fish) | train | balloon")
  tab = open_saved("22", SavedWall { hung })
  block = block_of(hung)
  for picture in block.pictures() {
    move(tab, picture.title, dot_for([picture], block))
    expect tab.is_disabled("Undo")
  }

  for seam in edges.seams(block) {
    move(tab, "Clip for {names(seam.pictures())}", dot_for(seam.pictures(), block))
    expect tab.is_disabled("Undo")
  }
}

test "Undo with a picture in hand lets go of it" {
  tab = open_tab("/")
  move(tab, "Fox", "Hang in the frame")
  tab.click("Cat")
  tab.press("ctrl+z")
  expect on_floor(tab) == 2 and tab.count(css(".dot")) == 0
}
