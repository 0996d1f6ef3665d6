// Saving after the browser's storage has been full, while other tabs save too.
import test_tabs { BrowserTab, css, open_tab }
import ./playing { gap, hang_pair, is_solved, move, shows_notice }
import ./rules/pictures { Picture }

with test_tabs

// The pictures in the frame, in the collection's order.
fn in_frame(tab: BrowserTab) -> List<Text> {
  hung = Picture.all.filter(it => tab.count(css("#piece-{it.name}:not(.on-floor)")) == 1)
  hung.map(picture => "{picture.name}")
}

fn tally(tab: BrowserTab) -> Text { tab.texts(css(".tally")).join("") }

fn hang_in_another_tab(wall: Int, picture: Str) {
  tab = open_tab("/?wall={wall}")
  move(tab, picture, "Hang in the frame")
  tab.close()
}

fn fresh_frame(wall: Int) -> List<Text> { in_frame(open_tab("/?wall={wall}")) }

test "a tab saves again once there's room, though another has saved meanwhile" {
  is_dismissed = each(true, false)
  tab = open_tab("/?wall=1")
  tab.set_storage_full(true)
  move(tab, "Fox", "Hang in the frame")
  expect shows_notice(tab)
  if is_dismissed { tab.click("Dismiss") }
  tab.set_storage_full(false)
  hang_in_another_tab(8, "Whale")
  move(tab, "Cat", "Dock right of the Fox")
  expect not shows_notice(tab) and tab.is_enabled("Undo")
  fresh = open_tab("/?wall=1")
  expect tally(fresh) == "1/24" and is_solved(fresh) and fresh_frame(8) == ["whale"]
  expect (fresh.stored(:local, "walls") else "").contains(`"hung":"fox | cat"`)

  // The next failure is told too.
  tab.click("Next wall")
  tab.set_storage_full(true)
  move(tab, "Train", "Hang in the frame")
  expect shows_notice(tab)
}

test "a wall that couldn't be saved is saved with a move on another, beside another tab's" {
  tab = open_tab("/?wall=1")
  tab.set_storage_full(true)
  hang_pair(tab, "Fox", "Cat")
  tab.click("Next wall")
  tab.set_storage_full(false)
  hang_in_another_tab(8, "Whale")
  move(tab, "Train", "Hang in the frame")
  fresh = open_tab("/?wall=1")
  expect tally(fresh) == "1/24" and is_solved(fresh)
  expect fresh_frame(2) == ["train"] and fresh_frame(8) == ["whale"]
}

test "another tab's board wins over one that couldn't be saved, but the wall stays solved" {
  tab = open_tab("/?wall=1")
  tab.set_storage_full(true)
  hang_pair(tab, "Fox", "Cat")
  tab.set_storage_full(false)
  hang_in_another_tab(1, "Cat")
  tab.click("All walls")
  tab.click("Over and Under")
  move(tab, "Train", "Hang in the frame")
  fresh = open_tab("/?wall=1")
  expect tally(fresh) == "1/24" and in_frame(fresh) == ["cat"] and gap(fresh) == "gap 1:1"
  expect fresh_frame(2) == ["train"]
}

test "a choice of sound that couldn't be saved is saved with the next move" {
  tab = open_tab("/?wall=1")
  tab.set_storage_full(true)
  tab.click("Sound")
  expect shows_notice(tab)
  tab.set_storage_full(false)
  move(tab, "Fox", "Hang in the frame")
  expect open_tab("/").attribute("Sound", "aria-pressed") == "false" and not shows_notice(tab)
}
