// What's kept from one visit to the next.
import test_tabs { css, open_tab }
import ./support/opening { open_with_save }
import ./support/playing { gap, hang_pair, hint, move }

with test_tabs

test "a reload keeps the frame and the groups on the floor, as they were after an undo" {
  tab = open_tab("/?wall=3")
  move(tab, "Moon", "Dock above the Lemons")
  move(tab, "Fox", "Hang in the frame")
  move(tab, "Moon", "Dock left of the Fox")
  tab.click("Undo")
  tab.reload()
  expect gap(tab) == "gap 1:2" and tab.texts(css(".group-shape")) == ["1:2"]
}

test "a returning player starts at the first wall that they haven't solved" {
  tab = open_tab("/")
  hang_pair(tab, "Fox", "Cat")
  tab.click("Start over")
  tab.visit("/")
  expect tab.address() == "/?wall=2"
}

test "a saved count of hints that's out of range breaks nothing" {
  hints = each("-9223372036854775808", "9223372036854775807")
  tab = open_with_save("\{\"5\": \{\"hints\": {hints}}}", address: "/?wall=5")
  tab.press_in("Dunes", "h")
  expect hint(tab) == ["You're on the way."]
}
