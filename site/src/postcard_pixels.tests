// What's on a postcard, read from the pixels of the file that Chromium downloads.
import test_tabs { BrowserTab, open_tab }
import ./rules/museum { exhibits }
import ./rules/notation { write }
import ./rules/pictures { Picture }
import ./rules/postcard { Cell, cells_for }
import ./state/saved { SavedWall }
import ./support/opening { open_saved, phone, phone_on_its_side }
import ./support/playing { hang_pair, move }
import ./support/png { Bitmap, chunks_of, print_size, read_png }

with test_tabs

const paper = 0xfbf5e6

// The color in a picture's top left corner, from its file. No two are the same.
table backdrop(picture: Picture) -> Int {
  :fox        => 0x2f6f62
  :moon       => 0x18234a
  :lemons     => 0xf4ecdb
  :boat       => 0xcfe9ea
  :peaks      => 0xf6b9a5
  :fish       => 0x0f5561
  :cat        => 0xe9b23c
  :tulips     => 0xf7d9d3
  :balloon    => 0x7fbbe3
  :whale      => 0xf7e3bd
  :dunes      => 0xf29b54
  :lighthouse => 0x43397a
  :heron      => 0xc9d8b6
  :teapot     => 0xb93a36
  :village    => 0xfbe7a6
  :owl        => 0x1f3a3d
  :pear       => 0x6d3358
  :train      => 0xbfe0d0
}

fn download(tab: BrowserTab) -> List<u8> {
  before = tab.downloads().size
  tab.click("Save a postcard")
  expect tab.downloads().size == before + 1
  file = tab.downloads()[before].body
  expect print_size(file) == "6.00 by 4.00"
  file
}

fn postcard_from(tab: BrowserTab) -> Bitmap {
  card = read_png(download(tab))
  expect card.width == 1800 and card.height == 1200 and card.is_opaque()
  card
}

fn at(picture: Picture, left: Int, top: Int, width: Int, height: Int) -> Cell {
  Cell { picture, left, top, right: left + width, bottom: top + height }
}

// Whether two columns, or two rows, of a cell have mostly the same colors.
fn columns_match(card: Bitmap, cell: Cell, x: Int, other_x: Int) -> Bool {
  var same = 0
  for y in cell.top..cell.bottom {
    if card.color(x, y) == card.color(other_x, y) { same += 1 }
  }

  2 * same > cell.bottom - cell.top
}

fn rows_match(card: Bitmap, cell: Cell, y: Int, other_y: Int) -> Bool {
  var same = 0
  for x in cell.left..cell.right {
    if card.color(x, y) == card.color(x, other_y) { same += 1 }
  }

  2 * same > cell.right - cell.left
}

// A hairline, or a neighbor that reached in, would make an edge differ from the pixels inside it.
fn expect_shows(card: Bitmap, cells: [Cell]) {
  for cell in cells {
    expect card.color(cell.left, cell.top) == backdrop(cell.picture)
    expect columns_match(card, cell, cell.left, cell.left + 1)
    expect columns_match(card, cell, cell.right - 1, cell.right - 2)
    expect rows_match(card, cell, cell.top, cell.top + 1)
    expect rows_match(card, cell, cell.bottom - 1, cell.bottom - 2)
  }

  for y in 0..card.height {
    for x in 0..card.width {
      is_margin = not cells.any(cell => cell.left <= x < cell.right and cell.top <= y < cell.bottom)
      if is_margin { expect card.color(x, y) == paper }
    }
  }
}

test "a postcard shows the wall as it's hung now, and is the same after a reload" {
  set_time_limit(2m)
  tab = open_tab("/?wall=3")
  hang_pair(tab, "Fox", "Moon")
  move(tab, "Lemons", "Dock below the Moon")
  expect_shows(postcard_from(tab), [
    at(:fox, 0, 0, 1200, 1200), at(:moon, 1200, 0, 600, 600), at(:lemons, 1200, 600, 600, 600),
  ])

  tab.click("Start over")
  hang_pair(tab, "Fox", "Moon")
  move(tab, "Lemons", "Dock below the Fox")
  expect_shows(postcard_from(tab), [
    at(:fox, 0, 0, 600, 600), at(:lemons, 0, 600, 600, 600), at(:moon, 600, 0, 1200, 1200),
  ])

  before = download(tab)
  tab.reload()
  expect download(tab) == before
}

test "every window gives the same postcard, and it's sharp" {
  set_time_limit(2m)
  saved = SavedWall { hung: "heron | (whale / (teapot | cat))" }
  tab = open_saved("8", saved)
  card = postcard_from(tab)
  expect_shows(card, [
    at(:heron, 0, 0, 600, 1200),
    at(:whale, 600, 0, 1200, 600),
    at(:teapot, 600, 600, 800, 600),
    at(:cat, 1400, 600, 400, 600),
  ])

  // The Heron's waterline, the Teapot's table and the Cat's rug each begin with no blur.
  expect (card.color(2, 919), card.color(2, 920)) == (backdrop(:heron), 0x6fa39a)
  expect (card.color(602, 1064), card.color(602, 1065)) == (backdrop(:teapot), 0x2b3556)
  expect (card.color(1402, 1099), card.color(1402, 1100)) == (backdrop(:cat), 0xb8452f)
  file = download(tab)
  for window in [phone, phone_on_its_side] {
    expect download(open_saved("8", saved, window: window)) == file
  }
}

test "a postcard says once that it has 11,811 pixels a meter, both ways" {
  tab = open_saved("8", SavedWall { hung: "heron | (whale / (teapot | cat))" })
  resolutions = chunks_of(download(tab)).filter(chunk => chunk.kind == "pHYs")
  expect resolutions.map(chunk => chunk.body) == [[0, 0, 0x2e, 0x23, 0, 0, 0x2e, 0x23, 1]]
  expect tab.downloads()[0].name == "wall-8.png"
}

test "a postcard has no crown, rings, labels or brass" {
  set_time_limit(2m)
  hung = "(fox | train) / (fish | (balloon / moon) | lighthouse)"
  card = postcard_from(open_saved("22", SavedWall { hung }))
  expect_shows(card, [
    at(:fox, 0, 0, 450, 450),
    at(:train, 450, 0, 1350, 450),
    at(:fish, 0, 450, 1125, 750),
    at(:balloon, 1125, 450, 300, 450),
    at(:moon, 1125, 900, 300, 300),
    at(:lighthouse, 1425, 450, 375, 750),
  ])

  // The gold of a crown or rings, the green behind them, a label's ink, a clip and its outline.
  fittings = [0xffd75e, 0x2c7350, 0x2b2620, 0xe5c271, 0x6b4815]
  for y in 0..card.height {
    for x in 0..card.width { expect not fittings.has(card.color(x, y)) }
  }
}

test "no wall's postcard has a hairline, whatever its shape" {
  set_time_limit(3m)
  index = each(0..exhibits.size)
  answer = exhibits[index].wall.answer
  tab = open_saved("{index + 1}", SavedWall { hung: write(answer) })
  expect_shows(postcard_from(tab), cells_for(answer))
}
