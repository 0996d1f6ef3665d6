// The size and place of every picture in a block, in whole numbers.
//
// To close a seam, each side is magnified by the length of the other's edge, which makes the two
// edges equal. Nothing is divided, so nothing is ever rounded.
import ./block { Block, copies }
import ./meaning { Rect, fills, has_shape }
import ./pictures { Picture }
import ./ratio { Length, Ratio }

// A tile has one scale for both directions, so it can't stretch or crop its picture.
pub data Tile { picture: Picture, left: Int, top: Int, scale: Length }

pub fn Tile.width(self) -> Int { @picture.width * @scale }
pub fn Tile.height(self) -> Int { @picture.height * @scale }
pub fn Tile.right(self) -> Int { @left + @width() }
pub fn Tile.bottom(self) -> Int { @top + @height() }
pub fn Tile.area(self) -> Int { @width() * @height() }

spec fn are_apart(a: Tile, b: Tile) -> Bool {
  a.right() <= b.left or b.right() <= a.left or a.bottom() <= b.top or b.bottom() <= a.top
}

spec fn none_overlap(tiles: [Tile]) -> Bool {
  every later in 0..tiles.size {
    every earlier in 0..later { are_apart(tiles[earlier], tiles[later]) }
  }
}

pub spec fn area_of(tile: Tile) -> Int {
  (tile.picture.width * tile.scale) * (tile.picture.height * tile.scale)
}

pub spec fn total_area(tiles: [Tile]) -> Int { tiles.sum(area_of) }

pub spec fn showing(tiles: [Tile], picture: Picture) -> Int {
  tiles.count(tile => tile.picture == picture)
}

pub type Layout {
  pub readonly width: Length,
  pub readonly height: Length,
  pub readonly tiles: List<Tile>,
}
  // No picture sticks out, none covers another, and their areas add up to the whole. So there is no
  // gap between them.
  claim every tile in @tiles {
    0 <= tile.left and tile.right() <= @width and 0 <= tile.top and tile.bottom() <= @height
  }
  claim none_overlap(@tiles)
  claim total_area(@tiles) == @width * @height

spec fn Layout.rect(self) -> Rect { Rect { left: 0, top: 0, right: @width, bottom: @height } }

spec fn Layout.shows(self, block: Block) -> Bool { fills(block, @tiles, @rect()) }

// Each picture's width plus its height, all multiplied together. museum.tests checks that this
// stays far from overflow on every wall.
spec fn size_limit(block: Block) -> Int {
  match block {
    :single(picture) => picture.width + picture.height
    :pair(_, first, second) => size_limit(first) * size_limit(second)
  }
}

pub fn lay_out(block: Block) -> Layout {
  claim result.width + result.height <= size_limit(block)
  claim result.shows(block)
  claim has_shape(block, result.width, result.height)
  claim every picture: Picture { showing(result.tiles, picture) == copies(block, picture) }

  layout = match block {
    :single(picture) => {
      tile = Tile { picture, left: 0, top: 0, scale: 1 }
      Layout { width: picture.width, height: picture.height, tiles: [tile] }
    }
    :pair(:row, left, right) => side_by_side(lay_out(left), lay_out(right))
    :pair(:column, upper, lower) => stacked(lay_out(upper), lay_out(lower))
  }

  proof meaning.shape_is_forced(block, layout.tiles, layout.rect())
  layout
}

fn side_by_side(left: Layout, right: Layout) -> Layout {
  claim result.width + result.height <= (left.width + left.height) * (right.width + right.height)
  claim every a: Block {
    every b: Block {
      if left.shows(a) and right.shows(b) { result.shows(:pair(:row, a, b)) }
    }
  }

  seam = left.width * right.height
  Layout {
    width: seam + right.width * left.height,
    height: left.height * right.height,
    tiles: left.magnified(right.height, 0, 0) + right.magnified(left.height, seam, 0),
  }
}

fn stacked(upper: Layout, lower: Layout) -> Layout {
  claim result.width + result.height <= (upper.width + upper.height) * (lower.width + lower.height)
  claim every a: Block {
    every b: Block {
      if upper.shows(a) and lower.shows(b) { result.shows(:pair(:column, a, b)) }
    }
  }

  seam = upper.height * lower.width
  Layout {
    width: upper.width * lower.width,
    height: seam + lower.height * upper.width,
    tiles: upper.magnified(lower.width, 0, 0) + lower.magnified(upper.width, 0, seam),
  }
}

// The tiles, `factor` times as large, and with the layout's corner at `left` and `top`.
fn Layout.magnified(self, factor: Length, left: Int, top: Int) -> List<Tile> {
  claim every tile in result { left <= tile.left and tile.right() <= left + @width * factor }
  claim every tile in result { top <= tile.top and tile.bottom() <= top + @height * factor }
  claim none_overlap(result)
  claim total_area(result) == @width * @height * factor * factor
  claim every picture: Picture { showing(result, picture) == showing(@tiles, picture) }
  claim every block: Block {
    if @shows(block) { fills(block, result, @rect().magnified(factor, left, top)) }
  }

  tiles = @tiles.map(tile => tile.magnified(factor, left, top))
  prove every i in 0..tiles.size { is_magnified(tiles[i], @tiles[i], factor, left, top) }
  proof totals_follow(tiles, @tiles, factor * factor)
  prove every block: Block {
    if @shows(block) { fills(block, tiles, @rect().magnified(factor, left, top)) }
  } by {
    meaning.still_fills(block, @tiles, tiles, @rect(), factor, left, top)
  }

  tiles
}

fn Tile.magnified(self, factor: Length, left: Int, top: Int) -> Tile {
  claim is_magnified(result, self, factor, left, top)
  claim area_of(result) == area_of(self) * (factor * factor)

  Tile { ..self, left: left + @left * factor, top: top + @top * factor, scale: @scale * factor }
}

pub spec fn is_magnified(large: Tile, small: Tile, factor: Int, left: Int, top: Int) -> Bool {
  large.picture == small.picture
    and large.left == left + small.left * factor
    and large.right() == left + small.right() * factor
    and large.top == top + small.top * factor
    and large.bottom() == top + small.bottom() * factor
}

proof fn totals_follow(large: [Tile], small: [Tile], growth: Int) {
  require large.size == small.size
  require every i in 0..large.size { large[i].picture == small[i].picture }
  require every i in 0..large.size { area_of(large[i]) == area_of(small[i]) * growth }
  claim total_area(large) == total_area(small) * growth
  claim every picture: Picture { showing(large, picture) == showing(small, picture) }

  if large.size > 0 { totals_follow(large[1..], small[1..], growth) }
}

pub fn Layout.shape(self) -> Ratio {
  claim result.width * @height == result.height * @width

  Ratio(@width, @height)
}

pub fn Layout.tile(self, picture: Picture) -> Tile? {
  @tiles.first_where(tile => tile.picture == picture)
}
