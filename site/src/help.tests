// The "How to play" dialog.
import test_tabs { css, open_tab, role }

with test_tabs

test "the help's sums are right" {
  tab = open_tab("/")
  tab.click("How to play")
  expect tab.texts(css(".examples figcaption")) == [
    "Side by side, 3:2 and 2:2 make 5:2",
    "Stacked, 4:3 and 4:2 make 4:5",
    "With a group, 3:4 and 4:4 make 7:4",
  ]
  tab.press("escape")
  expect tab.count(role(:dialog)) == 0
}

test "the help explains hints, near misses and postcards" {
  tab = open_tab("/")
  tab.click("How to play")
  for words in ["on the way", "dead end", "Do it", "a hair too wide", "Save a postcard"] {
    expect tab.has_text(role(:dialog), words)
  }
}
