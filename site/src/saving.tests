// What's kept from one visit to the next.
import test_tabs { css, open_tab }
import ./support/opening { open_with_save }
import ./support/playing { ask_for_step, gap, hang_pair, hint, move, on_floor, saved_text, tally }

with test_tabs

test "a reload keeps the frame and the groups on the floor, as they were after an undo" {
  tab = open_tab("/?wall=3")
  move(tab, "Moon", "Dock above the Lemons")
  move(tab, "Fox", "Hang in the frame")
  move(tab, "Moon", "Dock left of the Fox")
  tab.click("Undo")
  tab.reload()
  expect gap(tab) == "gap 1:2" and tab.texts(css(".group-shape")) == ["1:2"]
}

test "a returning player starts at the first wall that they haven't solved" {
  tab = open_tab("/")
  hang_pair(tab, "Fox", "Cat")
  tab.click("Start over")
  tab.visit("/")
  expect tab.address() == "/?wall=2"
}

test "an old save's count of hints is ignored, and the rest of it is kept" {
  old_save =
    `{"1": {"solution": "fox | cat"}, "5": {"hung": "balloon / dunes / lighthouse", "hints": 2}}`
  tab = open_with_save(old_save, address: "/?wall=5")
  expect on_floor(tab) == 0 and tab.is_visible("Yours is 1:4, too narrow") and hint(tab).is_empty()
  ask_for_step(tab)
  expect hint(tab) == ["A dead end. 1 picture has to come down.", "Put down the Lighthouse."]
  expect saved_text(tab) == old_save
  open_tab("/?wall=5").click("Start over")
  expect on_floor(tab) == 3 and tally(tab) == "1/24"
}

test "an old save's count of hints breaks nothing, even if it's out of range or no number" {
  count = each("-9223372036854775808", "9223372036854775807", "1e99", `"x"`)
  save = "\{\"1\": \{\"solution\": \"fox | cat\"}, \"5\": \{\"hints\": {count}}}"
  tab = open_with_save(save, address: "/?wall=5")
  tab.press_in("Dunes", "h")
  expect hint(tab) == ["You're on the way."] and tally(tab) == "1/24"
}
