import test_tabs { css, open_blank_tab, open_tab, role }
import ./rules/museum { exhibits }
import ./rules/notation
import ./state/saved { SavedWall }
import ./support/opening { open_saved, open_with_save }
import ./support/playing { hang_pair, is_solved, on_floor, tally }

with test_tabs

test "Next goes on to a fresh wall, and Back finds the last one as it was left" {
  tab = open_tab("/")
  hang_pair(tab, "Fox", "Cat")
  tab.click("Next wall")
  expect tab.title() == "Over and Under · A Wall Without Gaps"
  expect on_floor(tab) == 2 and tab.is_disabled("Undo")
  tab.click("Whale")
  tab.back()
  expect is_solved(tab)
}

test "the catalog counts a solved wall, and shows it as the player hung it" {
  tab = open_tab("/")
  expect tally(tab) == "0/24"
  hang_pair(tab, "Cat", "Fox")
  expect tally(tab) == "1/24"
  tab.click("All walls")
  expect tab.count(css("a.entry")) == 25 and tab.count(css("a.entry image")) == 2
  expect tab.attribute(css("a.entry image:first-of-type"), "href") == "./pictures/cat.svg"
  expect tab.is_visible(role(:link, "Side by Side, solved"))
  tab.click("Mirage")
  expect tab.is_visible("The Salon · 23 of 24") and tab.count(role(:dialog)) == 0
}

test "the daily wall goes by the player's own date" {
  (zone, date) = each(("UTC", "2027-03-01"), ("Pacific/Honolulu", "2027-02-28"))
  tab = open_blank_tab()
  tab.set_time_zone(zone)
  tab.visit("/")
  tab.click("All walls")
  tab.click("The Daily Wall")
  expect tab.address() == "/?wall={date}" and on_floor(tab) == 5
}

test "a link to a surprise gives a friend the same wall" {
  tab = open_tab("/")
  tab.click("All walls")
  tab.click("A large surprise")
  friend = open_tab(tab.address(), browser: "friend")
  expect on_floor(tab) == 6
  expect friend.texts(css(".goal b")) == tab.texts(css(".goal b"))
}

// wall_id.tests pins these walls as native code makes them, and the page makes them in JavaScript.
test "a link gives the same wall in a browser, whatever its seed" {
  (key, goals) = each(
    ("small-0", "Hang all 4 pictures, Fill the 7:8 frame"),
    ("2027-01-09", "Hang all 5 pictures, Fill the 11:7 frame, Make the Sailboat touch the Heron"),
    (
      "large-9223372036854775807",
      "Hang all 6 pictures, Fill the 3:4 frame, Make the Balloon the largest, Make the Cat touch the Dunes",
    ),
  )
  tab = open_tab("/?wall={key}")
  expect tab.texts(css(".goal b")).join(", ") == goals
}

test "after the last wall comes one that was skipped, or else a surprise" {
  (skipped, next) = each((7, "/?wall=7"), (0, "/?wall=large-"))
  var walls = List<Text>()
  for index, exhibit in exhibits {
    answer = notation.write(exhibit.wall.answer)
    entry = "\"{index + 1}\": \{\"hung\": \"{answer}\", \"solution\": \"{answer}\"}"
    if index + 1 != skipped { walls.push(entry) }
  }

  tab = open_with_save("\{{walls.join(",")}}", address: "/?wall=24")
  tab.click("Next wall")
  expect tab.address().starts_with(next)
  tab.click("All walls")
  expect tab.count(css(".finished")) == if skipped == 0 { 1 } else { 0 }
}

test "after the daily wall comes a medium surprise, and after a surprise one of its size" {
  (key, hung, next, pictures) = each(
    ("2027-01-09", "lighthouse | heron | (boat / teapot / train)", "/?wall=medium-", 5),
    ("small-7", "(moon / lemons) | (lighthouse / heron)", "/?wall=small-", 4),
  )
  tab = open_saved(key, SavedWall { hung, solution: hung })
  expect is_solved(tab) and tally(tab) == "0/24"
  tab.click("Next wall")
  expect tab.address().starts_with(next) and on_floor(tab) == pictures and tally(tab) == "0/24"
}
