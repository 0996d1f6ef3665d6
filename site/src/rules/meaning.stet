// What a block means, taken from the brief and not from the code. None of this is ever run:
// layout.stet proves that it lays every block out this way.
import ./block { Axis, Block, copies, picture_count }
import ./edits { Side }
import ./layout { Tile, is_magnified }
import ./pictures { Picture }
import ./sides { has, side_of }

pub spec data Rect { left: Int, top: Int, right: Int, bottom: Int }

// The two parts of a rectangle, on either side of a seam through this tile's top left corner.
pub spec fn Rect.before(self, axis: Axis, tile: Tile) -> Rect {
  if axis == :row { Rect { ..self, right: tile.left } } else { Rect { ..self, bottom: tile.top } }
}

pub spec fn Rect.after(self, axis: Axis, tile: Tile) -> Rect {
  if axis == :row { Rect { ..self, left: tile.left } } else { Rect { ..self, top: tile.top } }
}

pub spec fn Rect.magnified(self, factor: Int, x: Int, y: Int) -> Rect {
  Rect {
    left: x + @left * factor,
    top: y + @top * factor,
    right: x + @right * factor,
    bottom: y + @bottom * factor,
  }
}

// These tiles fill the rectangle as the block says. A picture fills all of its rectangle, at its
// own shape. A pair has one straight seam, with its first part left of it in a row, or above it in
// a column.
pub spec fn fills(block: Block, tiles: [Tile], rect: Rect) -> Bool {
  claim if result {
    tiles.size == picture_count(block) and tiles[0].left == rect.left and tiles[0].top == rect.top
  }

  if tiles.size != picture_count(block) { return false }
  match block {
    :single(picture) => {
      tile = tiles[0]
      tile.picture == picture
        and tile.left == rect.left
        and tile.top == rect.top
        and rect.right - rect.left == picture.width * tile.scale
        and rect.bottom - rect.top == picture.height * tile.scale
    }
    :pair(axis, first, second) => {
      split = picture_count(first)
      fills(first, tiles[..split], rect.before(axis, tiles[split]))
        and fills(second, tiles[split..], rect.after(axis, tiles[split]))
    }
  }
}

// A fraction, which needn't be in lowest terms.
pub spec data Proportions { width: Int, height: Int }

// In a row, the parts' widths for a height of one add up. In a column, their heights for a width of
// one do.
pub spec fn proportions(block: Block) -> Proportions {
  claim result.width > 0 and result.height > 0

  match block {
    :single(picture) => Proportions { width: picture.width, height: picture.height }
    :pair(axis, first, second) => {
      (a, b) = (proportions(first), proportions(second))
      sum = a.width * b.height + b.width * a.height
      match axis {
        :row => Proportions { width: sum, height: a.height * b.height }
        :column => Proportions { width: a.width * b.width, height: sum }
      }
    }
  }
}

pub spec fn has_shape(block: Block, width: Int, height: Int) -> Bool {
  width * proportions(block).height == height * proportions(block).width
}

// However a block is drawn, it has those proportions. So no other layout could fit a frame that
// ours misses.
pub proof fn shape_is_forced(block: Block, tiles: [Tile], rect: Rect) {
  require fills(block, tiles, rect)
  claim has_shape(block, rect.right - rect.left, rect.bottom - rect.top)

  if block is :pair(axis, first, second) {
    split = picture_count(first)
    shape_is_forced(first, tiles[..split], rect.before(axis, tiles[split]))
    shape_is_forced(second, tiles[split..], rect.after(axis, tiles[split]))
  }
}

pub proof fn still_fills(
  block: Block,
  small: [Tile],
  large: [Tile],
  rect: Rect,
  factor: Int,
  x: Int,
  y: Int,
) {
  require large.size == small.size
  require every i in 0..large.size { is_magnified(large[i], small[i], factor, x, y) }
  claim if fills(block, small, rect) { fills(block, large, rect.magnified(factor, x, y)) }

  if block is :pair(axis, first, second) and small.size == picture_count(block) {
    split = picture_count(first)
    (before, after) = (rect.before(axis, small[split]), rect.after(axis, small[split]))
    still_fills(first, small[..split], large[..split], before, factor, x, y)
    still_fills(second, small[split..], large[split..], after, factor, x, y)
  }
}

spec fn rect_of(tile: Tile) -> Rect {
  (width, height) = (tile.picture.width * tile.scale, tile.picture.height * tile.scale)
  Rect { left: tile.left, top: tile.top, right: tile.left + width, bottom: tile.top + height }
}

spec fn Rect.is_within(self, outer: Rect) -> Bool {
  outer.left <= @left < @right <= outer.right and outer.top <= @top < @bottom <= outer.bottom
}

spec fn Rect.is_past(self, side: Side, other: Rect) -> Bool {
  match side {
    :left => @right <= other.left
    :right => @left >= other.right
    :top => @bottom <= other.top
    :bottom => @top >= other.bottom
  }
}

// The sides that the claims about moves speak of are the ones that a player sees: a picture that's
// on the left of another is laid out wholly to the left of it, and so on.
pub proof fn sides_are_as_drawn(block: Block, tiles: [Tile], rect: Rect, i: Int, j: Int) {
  require fills(block, tiles, rect) and 0 <= i < tiles.size and 0 <= j < tiles.size
  require every picture: Picture { copies(block, picture) <= 1 }
  claim if side_of(block, tiles[i].picture, tiles[j].picture) is some(side) {
    rect_of(tiles[i]).is_past(side, rect_of(tiles[j]))
  }

  if block is :pair(axis, first, second) {
    split = picture_count(first)
    (before, after) = (rect.before(axis, tiles[split]), rect.after(axis, tiles[split]))
    stays_within(first, tiles[..split], before)
    stays_within(second, tiles[split..], after)
    if i < split and j < split { sides_are_as_drawn(first, tiles[..split], before, i, j) }
    if i >= split and j >= split {
      sides_are_as_drawn(second, tiles[split..], after, i - split, j - split)
    }
  }
}

proof fn stays_within(block: Block, tiles: [Tile], rect: Rect) {
  require fills(block, tiles, rect)
  claim rect.left < rect.right and rect.top < rect.bottom
  claim every tile in tiles { has(block, tile.picture) and rect_of(tile).is_within(rect) }

  if block is :pair(axis, first, second) {
    split = picture_count(first)
    stays_within(first, tiles[..split], rect.before(axis, tiles[split]))
    stays_within(second, tiles[split..], rect.after(axis, tiles[split]))
  }
}
