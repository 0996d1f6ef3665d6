import test_tabs { css, open_tab, role, wait }
import ./support/playing { hint }

with test_tabs

test "H that's held down takes one hint" {
  tab = open_tab("/?wall=24")
  tab.key_down("h")
  for _ in 0..5 { tab.key_repeat("h") }

  expect hint(tab).size == 1
}

test "one press of a key takes one hint, whichever key it is and however long it's held" {
  (target, key) = each(("Cat", "h"), ("Hint", "h"), ("Hint", "enter"), ("Hint", "space"))
  tab = open_tab("/?wall=24")
  tab.focus(target)
  for presses in 1..=2 {
    tab.key_down(key)
    for _ in 0..3 {
      wait(40ms)
      tab.key_repeat(key)
    }

    tab.key_up(key)
    expect hint(tab).size == presses
  }
}

test "the help's sums are right" {
  tab = open_tab("/")
  tab.click("How to play")
  expect tab.texts(css(".examples figcaption")) == [
    "Side by side, 3:2 and 2:2 make 5:2",
    "Stacked, 4:3 and 4:2 make 4:5",
    "With a group, 3:4 and 4:4 make 7:4",
  ]
  tab.press("escape")
  expect tab.count(role(:dialog)) == 0
}

test "the help explains hints, near misses and postcards" {
  tab = open_tab("/")
  tab.click("How to play")
  for words in ["on the way", "dead end", "Do it", "a hair too wide", "Save a postcard"] {
    expect tab.has_text(role(:dialog), words)
  }
}

test "sound stays off once it's turned off" {
  tab = open_tab("/")
  expect tab.attribute("Sound", "aria-pressed") == "true"
  tab.click("Sound")
  tab.reload()
  expect tab.attribute("Sound", "aria-pressed") == "false"
}
