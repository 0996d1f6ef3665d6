// The catalog's list of unfinished walls. A page test starts on 1 March 2027.
import clock { FakeClock }
import json
import test_tabs { BrowserTab, css, open_blank_tab, open_tab, role, wait }
import ./rules/wall_id { WallId }
import ./state/saved { SavedWall, read_walls }
import ./support/boxes { bottom, right }
import ./support/opening { open_with_save, phone }
import ./support/playing { is_solved, move, on_floor, saved_text, tally }

with test_tabs

const entries = css(".unfinished .entry")

// Opens the catalog, reads where its unfinished entries lead, and closes it.
fn listed(tab: BrowserTab) -> List<Text> {
  tab.click("All walls")
  count = tab.count(entries)
  expect tab.is_visible(role(:heading, "Unfinished")) == (count > 0)
  keys = List.filled_by(count, at => {
    address = tab.attribute(css(".unfinished .entry:nth-child({at + 1})"), "href") else ""
    address.replace("?wall=", "")
  })

  tab.click("Close")
  keys
}

fn hang_first(tab: BrowserTab) {
  move(tab, tab.name_of(css(":nth-child(1 of .piece)")), "Hang in the frame")
}

test "a surprise that was begun is found again, until it's started over" {
  tab = open_tab("/?wall=large-4821")
  move(tab, "Whale", "Hang in the frame")
  tab.visit("/?wall=3")
  tab.reload()
  tab.click("All walls")
  expect tab.count(entries) == 1 and tab.texts(css(".unfinished .entry svg")) == ["10:7"]
  expect tab.has_text(entries, "A large surprise, No. 4821")
  tab.click(role(:link, "A large surprise, No. 4821"))
  expect tab.address() == "/?wall=large-4821" and tab.count(role(:dialog)) == 0
  expect tab.name_of(css(".piece:not(.on-floor)")) == "Whale"
  tab.click("Start over")
  expect listed(tab).is_empty()
  tab.click("Undo")
  expect listed(tab) == ["large-4821"]
}

test "a group begins a wall but a hint doesn't, and once it's solved it's never listed" {
  tab = open_tab("/?wall=small-7")
  tab.click("Hint")
  expect listed(tab).is_empty()
  move(tab, "Moon", "Dock above the Lemons")
  expect listed(tab) == ["small-7"]
  move(tab, "Moon", "Hang in the frame")
  move(tab, "Lighthouse", "Dock right of the Moon and Lemons")
  move(tab, "Heron", "Dock below the Lighthouse")
  expect is_solved(tab) and listed(tab).is_empty()
  tab.click("Start over")
  move(tab, "Moon", "Hang in the frame")
  expect listed(tab).is_empty() and tally(tab) == "0/24"
}

// It's 09:00 UTC on 28 February, which is an hour before midnight in Honolulu.
test "a daily wall is listed from the player's own midnight"
    with Clock = FakeClock { ms: 1_803_805_200_000 } {
  tab = open_blank_tab()
  tab.set_time_zone("Pacific/Honolulu")
  tab.visit("/?wall=2027-02-27")
  move(tab, "Cat", "Hang in the frame")
  wait(59m)
  expect listed(tab).is_empty()
  wait(2m)
  expect listed(tab) == ["2027-02-27"]
  tab.click("All walls")
  expect tab.name_of(entries) == "Feb 27, 2027" and tab.has_text(entries, "Feb 27, 2027")
  tab.click("The Daily Wall")
  expect tab.address() == "/?wall=2027-02-28"
}

test "daily walls come first, from the latest, and then surprises by size and number" {
  tab = open_blank_tab()
  for key in ["large-4821", "small-10", "2027-02-25", "5", "small-7", "2027-02-27"] {
    tab.visit("/?wall={key}")
    hang_first(tab)
  }

  expect listed(tab) == ["2027-02-27", "2027-02-25", "small-7", "small-10", "large-4821"]
}

test "a wall whose address is spelled another way is saved and listed under its own key" {
  tab = open_tab("/?wall=small-07")
  move(tab, "Moon", "Hang in the frame")
  walls = read_walls(saved_text(tab)) else panic("nothing was saved")
  expect walls.keys() == ["small-7"] and walls.get("small-7")?.hung == "moon"
  expect listed(tab) == ["small-7"]
  tab.click("All walls")
  expect tab.name_of(entries) == "A small surprise, No. 7"
}

test "an older save is listed without its nonsense, and is left as it was" {
  saved = `{"huge-1": {"hung": "fox"}, "small-7": {"hung": "fox"}, "large-4821": {"hung": "whale"}}`
  tab = open_with_save(saved)
  expect listed(tab) == ["large-4821"]
  expect tab.stored(:local, "walls") == saved and tab.stored_keys(:local) == ["walls"]
}

test "the list follows another tab's moves while it's open" {
  (tab, other) = (open_tab("/"), open_tab("/?wall=small-7"))
  tab.click("All walls")
  move(other, "Moon", "Hang in the frame")
  expect tab.name_of(entries) == "A small surprise, No. 7"
  other.click("Start over")
  expect tab.count(entries) == 0
}

// A tab that's frozen, or kept for the Back button, doesn't hear of other tabs' saves.
test "the list has what another tab saved unheard, and leaves that as it was" {
  tab = open_tab("/?wall=small-7")
  move(tab, "Moon", "Hang in the frame")
  saved = `{"small-7": {"hung": ""}, "large-4821": {"hung": "whale"}}`
  tab.store(:local, "walls", saved, is_heard: false)
  expect listed(tab) == ["large-4821"] and tab.stored(:local, "walls") == saved
}

test "opening the catalog neither mends nor sets aside a damaged save" {
  damaged = each(`{"small-7": {"hung": "moon", "floor": 7}}`, `{"small-7": {"hu`)
  tab = open_tab("/?wall=small-7")
  move(tab, "Moon", "Hang in the frame")
  tab.store(:local, "walls", damaged, is_heard: each(true, false))
  expect listed(tab) == ["small-7"]
  expect tab.stored(:local, "walls") == damaged and tab.stored_keys(:local) == ["walls"]
}

test "a wall that couldn't be saved is listed for as long as the page is open" {
  tab = open_tab("/?wall=small-7")
  tab.set_storage_full(true)
  move(tab, "Moon", "Hang in the frame")
  expect listed(tab) == ["small-7"] and on_floor(tab) == 3
}

// A save in which each of these walls has one picture in its frame.
fn save_with_begun(keys: [Text]) -> Text {
  var walls = Map<Text, SavedWall>()
  for key in keys {
    wall = WallId.parse(key)?.wall() else panic("the key names no wall")
    walls[key] = SavedWall { hung: wall.puzzle.pictures[0].name }
  }

  json.encode(walls)
}

fn expect_to_fit(tab: BrowserTab) {
  catalog = tab.bounding_box(role(:dialog))
  expect catalog.x >= 0.0 and right(catalog) <= F64(phone.0)
  for part in ["html", "dialog", ".unfinished .entry:last-child"] {
    expect not tab.overflows_horizontally(css(part))
  }
}

test "all of 200 walls are listed on a phone, and the last can be scrolled to" {
  set_time_limit(2m)
  save = save_with_begun(List.filled_by(200, index => "large-{index * 499}"))
  tab = open_with_save(save, window: phone)
  tab.click("All walls")
  expect tab.count(entries) == 200
  expect_to_fit(tab)
  tab.scroll_by(role(:dialog), 0.0, 100_000.0)
  last = tab.bounding_box("A large surprise, No. 99301")
  expect last.y >= 0.0 and bottom(last) <= F64(phone.1)
  tab.tap("A large surprise, No. 99301")
  expect tab.address() == "/?wall=large-99301" and on_floor(tab) == 5
}

test "the farthest dates and the longest number are listed, and fit a phone" {
  save = save_with_begun(["0000-01-01", "9999-12-31", "medium--9223372036854775808"])
  tab = open_with_save(save, window: phone)
  tab.click("All walls")
  expect tab.count(entries) == 3
  expect_to_fit(tab)
}
