// Where each picture goes on a postcard, in whole pixels.
//
// An edge that fell inside a pixel would let the paper show through as a hairline. So each edge
// goes to the nearest whole pixel, which is the same one for the pictures on both sides of it.
import ./block { Block }
import ./layout { Layout, Tile, lay_out }
import ./pictures { Picture }
import ./ratio { Length }

pub const card_width = 1800
pub const card_height = 1200

// A picture has the pixels from `left` and `top` up to, but not including, `right` and `bottom`.
pub data Cell { picture: Picture, left: Int, top: Int, right: Int, bottom: Int }

// So many of the card's pixels to so many of the layout's units.
data Zoom { pixels: Length, units: Length }

// The block is as large as fits, and in the middle.
pub fn cells_for(block: Block) -> List<Cell> {
  layout = lay_out(block)
  layout.tiles.map(tile => cell_for(tile, layout))
}

fn cell_for(tile: Tile, layout: Layout) -> Cell {
  zoom = fitting_zoom(layout)
  Cell {
    picture: tile.picture,
    left: zoom.pixel(tile.left, layout.width, card_width),
    top: zoom.pixel(tile.top, layout.height, card_height),
    right: zoom.pixel(tile.right(), layout.width, card_width),
    bottom: zoom.pixel(tile.bottom(), layout.height, card_height),
  }
}

fn fitting_zoom(layout: Layout) -> Zoom {
  if layout.width * card_height >= layout.height * card_width {
    Zoom { pixels: card_width, units: layout.width }
  } else {
    Zoom { pixels: card_height, units: layout.height }
  }
}

// The pixel nearest to `at`, along a side of the layout that's centered on a side of the card.
fn Zoom.pixel(self, at: Int, layout_side: Int, card_side: Int) -> Int {
  ((card_side + 1) * @units + (2 * at - layout_side) * @pixels).floor_div(2 * @units)
}
