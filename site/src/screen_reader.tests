// What a screen reader is told about the stage.
import test_tabs { BrowserTab }
import ./playing { move, open_saved, windows }
import ./state/saved { SavedWall }

with test_tabs

// What's read out after the control's name.
fn told(tab: BrowserTab, name: Str) -> Text { tab.attribute(name, "aria-description") else "" }

test "a picture tells its shape, its place and its group, through a move, Undo and Redo" {
  tab = open_saved("22", SavedWall { hung: "fox / balloon", floor: ["train | moon"] }, windows[0])
  expect told(tab, "Goldfish") == "3 by 2, alone on the floor"
  expect told(tab, "Balloon") == "2 by 3, in the frame"
  expect told(tab, "Train") == "3 by 1, on the floor with the Moon, in a group of 4 by 1"
  move(tab, "Train", "Take apart")
  expect told(tab, "Train") == "3 by 1, alone on the floor"
  tab.click("Undo")
  expect told(tab, "Train") == "3 by 1, on the floor with the Moon, in a group of 4 by 1"
  tab.click("Redo")
  expect told(tab, "Train") == "3 by 1, alone on the floor"
}
