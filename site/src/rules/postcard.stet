// Where each picture goes on a postcard, in whole pixels.
//
// An edge that fell inside a pixel would let the paper show through as a hairline. So each edge
// goes to the nearest whole pixel, which is the same one for the pictures on both sides of it.
import ./block { Block, picture_count }
import ./layout { Layout, Tile, lay_out }
import ./meaning { Rect, fills }
import ./pictures { Picture }
import ./ratio { Length }

pub const card_width = 1800
pub const card_height = 1200

// A picture has the pixels from `left` and `top` up to, but not including, `right` and `bottom`.
pub data Cell { picture: Picture, left: Int, top: Int, right: Int, bottom: Int }

// So many of the card's pixels to so many of the layout's units.
data Zoom { pixels: Length, units: Length }

// The block is as large as fits, and in the middle.
pub fn cells_for(block: Block) -> List<Cell> {
  spec hung = lay_out(block)
  claim result.size == hung.tiles.size
  claim every i in 0..result.size { is_nearest_to(result[i], hung.tiles[i], hung) }

  // No picture is cut off by the card's edge, or painted over by another.
  claim every cell in result { is_on_card(cell) }

  claim every later in 0..result.size {
    every earlier in 0..later { are_apart(result[earlier], result[later]) }
  }

  // There's no hairline: every pixel whose middle is inside the wall belongs to a picture.
  claim every x: Int, y: Int {
    if is_inside(x, y, hung) {
      any cell in result { cell.has(x, y) }
    }
  }

  layout = lay_out(block)
  cells = layout.tiles.map(tile => cell_for(tile, layout))
  prove every i in 0..cells.size { is_on_card(cells[i]) } by {
    stays_on_card(cells[i], layout.tiles[i], layout)
  }

  prove every later in 0..cells.size, earlier in 0..later {
    are_apart(cells[earlier], cells[later])
  } by {
    stay_apart(cells[earlier], layout.tiles[earlier], cells[later], layout.tiles[later], layout)
  }

  prove every x: Int, y: Int {
    if is_inside(x, y, layout) {
      any cell in cells { cell.has(x, y) }
    }
  } by {
    whole = Rect { left: 0, top: 0, right: layout.width, bottom: layout.height }
    leaves_no_pixel(block, layout.tiles, cells, whole, layout, x, y)
  }

  cells
}

fn cell_for(tile: Tile, layout: Layout) -> Cell {
  claim is_nearest_to(result, tile, layout)

  zoom = fitting_zoom(layout)
  Cell {
    picture: tile.picture,
    left: zoom.pixel(tile.left, layout.width, card_width),
    top: zoom.pixel(tile.top, layout.height, card_height),
    right: zoom.pixel(tile.right(), layout.width, card_width),
    bottom: zoom.pixel(tile.bottom(), layout.height, card_height),
  }
}

fn fitting_zoom(layout: Layout) -> Zoom {
  if layout.width * card_height >= layout.height * card_width {
    Zoom { pixels: card_width, units: layout.width }
  } else {
    Zoom { pixels: card_height, units: layout.height }
  }
}

// The pixel nearest to `at`, along a side of the layout that's centered on a side of the card.
fn Zoom.pixel(self, at: Int, layout_side: Int, card_side: Int) -> Int {
  ((card_side + 1) * @units + (2 * at - layout_side) * @pixels).floor_div(2 * @units)
}

// What the claims mean. Made as large as fits a card of 1800 by 1200, the layout has
// `1800 * 1200 / span(layout)` pixels to a unit.
spec fn span(layout: Layout) -> Int { max(layout.width * 1200, layout.height * 1800) }

// Where a line of the layout falls on the card exactly, in pixels times `2 * span(layout)`.
spec fn exact_x(x: Int, layout: Layout) -> Int {
  1800 * span(layout) + (2 * x - layout.width) * 1800 * 1200
}

spec fn exact_y(y: Int, layout: Layout) -> Int {
  1200 * span(layout) + (2 * y - layout.height) * 1800 * 1200
}

// Where the middle of a pixel is, in the same measure.
spec fn middle(pixel: Int, layout: Layout) -> Int { (2 * pixel + 1) * span(layout) }

spec fn rounds(exact: Int, pixel: Int, layout: Layout) -> Bool {
  middle(pixel - 1, layout) <= exact < middle(pixel, layout)
}

spec fn is_nearest_to(cell: Cell, tile: Tile, layout: Layout) -> Bool {
  cell.picture == tile.picture
    and rounds(exact_x(tile.left, layout), cell.left, layout)
    and rounds(exact_x(tile.right(), layout), cell.right, layout)
    and rounds(exact_y(tile.top, layout), cell.top, layout)
    and rounds(exact_y(tile.bottom(), layout), cell.bottom, layout)
}

spec fn is_on_card(cell: Cell) -> Bool {
  0 <= cell.left <= cell.right <= 1800 and 0 <= cell.top <= cell.bottom <= 1200
}

spec fn are_apart(a: Cell, b: Cell) -> Bool {
  a.right <= b.left or b.right <= a.left or a.bottom <= b.top or b.bottom <= a.top
}

spec fn Cell.has(self, x: Int, y: Int) -> Bool { @left <= x < @right and @top <= y < @bottom }

spec fn is_in_rect(x: Int, y: Int, rect: Rect, layout: Layout) -> Bool {
  exact_x(rect.left, layout) < middle(x, layout) <= exact_x(rect.right, layout)
    and exact_y(rect.top, layout) < middle(y, layout) <= exact_y(rect.bottom, layout)
}

spec fn is_inside(x: Int, y: Int, layout: Layout) -> Bool {
  is_in_rect(x, y, Rect { left: 0, top: 0, right: layout.width, bottom: layout.height }, layout)
}

proof fn stays_on_card(cell: Cell, tile: Tile, layout: Layout) {
  require is_nearest_to(cell, tile, layout)
  require 0 <= tile.left and tile.right() <= layout.width
  require 0 <= tile.top and tile.bottom() <= layout.height
  claim is_on_card(cell)
}

proof fn stay_apart(a: Cell, a_tile: Tile, b: Cell, b_tile: Tile, layout: Layout) {
  require is_nearest_to(a, a_tile, layout) and is_nearest_to(b, b_tile, layout)
  claim if a_tile.right() <= b_tile.left { a.right <= b.left }
  claim if b_tile.right() <= a_tile.left { b.right <= a.left }
  claim if a_tile.bottom() <= b_tile.top { a.bottom <= b.top }
  claim if b_tile.bottom() <= a_tile.top { b.bottom <= a.top }
}

// A pixel is on one side or the other of each seam, and so comes down to one picture.
proof fn leaves_no_pixel(
  block: Block,
  tiles: [Tile],
  cells: [Cell],
  rect: Rect,
  layout: Layout,
  x: Int,
  y: Int,
) {
  require fills(block, tiles, rect) and cells.size == tiles.size
  require every i in 0..cells.size { is_nearest_to(cells[i], tiles[i], layout) }
  claim if is_in_rect(x, y, rect, layout) {
    any cell in cells { cell.has(x, y) }
  }

  if block is :pair(axis, first, second) {
    split = picture_count(first)
    (before, after) = (rect.before(axis, tiles[split]), rect.after(axis, tiles[split]))
    leaves_no_pixel(first, tiles[..split], cells[..split], before, layout, x, y)
    leaves_no_pixel(second, tiles[split..], cells[split..], after, layout, x, y)
  }
}
