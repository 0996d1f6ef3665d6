// Saving while the browser's storage is full and afterward, with or without other tabs.
import test_tabs { BrowserTab, css, open_tab, role }
import ./support/playing {
  gap, hang_pair, in_frame, is_solved, move, on_floor, saved_text, shows_notice, tally,
}

with test_tabs

fn hang_in_another_tab(wall: Int, picture: Str) {
  tab = open_tab("/?wall={wall}")
  move(tab, picture, "Hang in the frame")
  tab.close()
}

fn fresh_frame(wall: Int) -> List<Text> { in_frame(open_tab("/?wall={wall}")) }

// The tab has solved wall 1 without being able to save that, and has gone on to wall 2.
fn with_wall_1_unsaved() -> BrowserTab {
  tab = open_tab("/?wall=1")
  tab.set_storage_full(true)
  hang_pair(tab, "Fox", "Cat")
  expect is_solved(tab)
  tab.click("Next wall")
  tab.set_storage_full(false)
  tab
}

test "what couldn't be saved is saved with the next move that can be" {
  tab = open_tab("/")
  hang_pair(tab, "Fox", "Cat")
  tab.click("Next wall")
  tab.set_storage_full(true)
  move(tab, "Whale", "Hang in the frame")
  move(tab, "Train", "Dock above the Whale")
  tab.click("Next wall")
  tab.set_storage_full(false)
  move(tab, "Fox", "Hang in the frame")
  tab.reload()
  expect tally(tab) == "2/24" and on_floor(tab) == 2
}

test "a choice of sound that couldn't be saved is saved with the next move" {
  tab = open_tab("/?wall=1")
  tab.set_storage_full(true)
  tab.click("Sound")
  expect shows_notice(tab)
  tab.set_storage_full(false)
  move(tab, "Fox", "Hang in the frame")
  expect open_tab("/").attribute("Sound", "aria-pressed") == "false" and not shows_notice(tab)
}

test "a tab saves again once there's room, though another has saved meanwhile" {
  is_dismissed = each(true, false)
  tab = open_tab("/?wall=1")
  tab.set_storage_full(true)
  move(tab, "Fox", "Hang in the frame")
  expect shows_notice(tab)
  if is_dismissed { tab.click("Dismiss") }
  tab.set_storage_full(false)
  hang_in_another_tab(8, "Whale")
  move(tab, "Cat", "Dock right of the Fox")
  expect not shows_notice(tab) and tab.is_enabled("Undo")
  fresh = open_tab("/?wall=1")
  expect tally(fresh) == "1/24" and is_solved(fresh) and fresh_frame(8) == ["whale"]
  expect saved_text(fresh).contains(`"hung":"fox | cat"`)

  // The next failure is told too.
  tab.click("Next wall")
  tab.set_storage_full(true)
  move(tab, "Train", "Hang in the frame")
  expect shows_notice(tab)
}

test "a wall that couldn't be saved is saved with a move on another, beside another tab's" {
  tab = with_wall_1_unsaved()
  hang_in_another_tab(8, "Whale")
  move(tab, "Train", "Hang in the frame")
  fresh = open_tab("/?wall=1")
  expect tally(fresh) == "1/24" and is_solved(fresh)
  expect fresh_frame(2) == ["train"] and fresh_frame(8) == ["whale"]
}

test "another tab's board wins over one that couldn't be saved, but the wall stays solved" {
  tab = open_tab("/?wall=1")
  tab.set_storage_full(true)
  hang_pair(tab, "Fox", "Cat")
  tab.set_storage_full(false)
  hang_in_another_tab(1, "Cat")
  tab.click("All walls")
  tab.click("Over and Under")
  move(tab, "Train", "Hang in the frame")
  fresh = open_tab("/?wall=1")
  expect tally(fresh) == "1/24" and in_frame(fresh) == ["cat"] and gap(fresh) == "gap 1:1"
  expect fresh_frame(2) == ["train"]
}

test "another tab's solution wins over one that couldn't be saved, though it then started over" {
  tab = with_wall_1_unsaved()
  other = open_tab("/?wall=1")
  hang_pair(other, "Cat", "Fox")
  other.click("Start over")
  move(tab, "Train", "Hang in the frame")
  fresh = open_tab("/?wall=1")
  expect tally(fresh) == "1/24" and in_frame(fresh).is_empty() and fresh_frame(2) == ["train"]
  fresh.click("All walls")
  expect fresh.is_visible(role(:link, "Side by Side, solved"))
  expect fresh.attribute(css("a.entry image:first-of-type"), "href") == "./pictures/cat.svg"
  expect fresh.attribute(css("a.entry image:last-of-type"), "href") == "./pictures/fox.svg"
}

test "only a move in another tab replaces an unsaved board, whether or not it's heard of" {
  (others, frame): (Text, List<Text>) = each(
    (`{"1": {"hung": "cat", "solution": "cat"}}`, ["cat"]),
    // A piece was put back where it was.
    (`{"1": {"floor": ["fox", "cat"]}}`, ["fox", "cat"]),
    (`{"1": {"hung": "ca`, ["fox", "cat"]),
  )
  tab = with_wall_1_unsaved()
  tab.store(:local, "walls", others, is_heard: each(true, false))
  move(tab, "Train", "Hang in the frame")
  fresh = open_tab("/?wall=1")
  expect tally(fresh) == "1/24" and in_frame(fresh) == frame and fresh_frame(2) == ["train"]
}

test "erasing the site's data erases what was saved, but not what's waiting to be" {
  hang_in_another_tab(8, "Whale")
  tab = with_wall_1_unsaved()
  tab.store(:local, "walls", none)
  move(tab, "Train", "Hang in the frame")
  expect is_solved(open_tab("/?wall=1")) and fresh_frame(8).is_empty()
}
