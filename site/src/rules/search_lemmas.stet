// Why the search in answers.stet misses nothing. None of this is ever run.
import ./block { Axis, Block, copies }
import ./meaning { Proportions, has_shape, proportions }
import ./pictures { Picture }
import ./puzzle { Gap, gap }
import ./ratio { Ratio }
import ./sides { any_of, has }

// The block has these pictures, once each, and no others.
pub spec fn is_made_of(block: Block, pictures: [Picture]) -> Bool {
  every picture: Picture { copies(block, picture) == pictures.count_of(picture) <= 1 }
}

// One of the block's two parts is made of these, and the other of those.
pub spec fn parts_into(block: Block, these: [Picture], those: [Picture]) -> Bool {
  block is :pair(_, first, second)
    and ((is_made_of(first, these) and is_made_of(second, those))
      or (is_made_of(first, those) and is_made_of(second, these)))
}

pub spec fn fits(block: Block, shape: Ratio) -> Bool { has_shape(block, shape.width, shape.height) }

pub proof fn one_picture_is_single(block: Block, pictures: [Picture]) {
  require is_made_of(block, pictures)
  claim if pictures.size == 1 { block == :single(pictures[0]) } else { block is :pair(_, _, _) }

  match block {
    :single(picture) => {
      prove pictures.count_of(picture) == 1
      count_of_positive(pictures, pictures[0])
    }
    :pair(_, first, second) => {
      prove pictures.count_of(any_of(first)) == 1 and pictures.count_of(any_of(second)) == 1
    }
  }
}

// Whichever part doesn't have this one.
pub spec fn part_without(block: Block, picture: Picture) -> Block {
  :pair(_, first, second) = block else return block
  if has(first, picture) { second } else { first }
}

// The other part of a block that has a shape is on the gap's side, and has the gap's shape.
pub spec fn fills_gap(block: Block, axis: Axis, bare: Gap?) -> Bool {
  match bare {
    none => false
    some(:beside(shape)) => axis == :row and fits(block, shape)
    some(:above(shape)) => axis == :column and fits(block, shape)
  }
}

pub proof fn other_part_fills_gap(
  part: Block,
  own: Ratio,
  axis: Axis,
  other: Block,
  shape: Ratio,
  bare: Gap?,
) {
  require fits(part, own) and bare == gap(own, shape)
  require fits(:pair(axis, part, other), shape) or fits(:pair(axis, other, part), shape)
  claim fills_gap(other, axis, bare)

  (a, b, whole) =
    (along(axis, proportions(part)), along(axis, proportions(other)), along(axis, of(shape)))
  mine = along(axis, of(own))
  prove add_up(a, b, whole)
  rescaled(a, mine, b, whole)
  part_is_narrower(mine, b, whole)
  if bare is some(:beside(piece)) {
    part_is_narrower(of(own), of(piece), of(shape))
    one_shape_fills(of(own), of(piece), b, of(shape))
  }

  if bare is some(:above(piece)) {
    part_is_narrower(along(:column, of(own)), along(:column, of(piece)), along(:column, of(shape)))
    one_shape_fills(mine, along(:column, of(piece)), b, whole)
  }
}

spec fn of(shape: Ratio) -> Proportions { Proportions { width: shape.width, height: shape.height } }

// A column is a row on its side.
spec fn along(axis: Axis, shape: Proportions) -> Proportions {
  if axis == :row { shape } else { Proportions { width: shape.height, height: shape.width } }
}

// Side by side, `a` and `b` make `whole`.
spec fn add_up(a: Proportions, b: Proportions, whole: Proportions) -> Bool {
  [a, b, whole].all(it => it.width > 0 and it.height > 0)
    and (a.width * b.height + b.width * a.height) * whole.height
      == a.height * b.height * whole.width
}

proof fn rescaled(a: Proportions, same: Proportions, b: Proportions, whole: Proportions) {
  require add_up(a, b, whole) and same.width > 0 and same.height > 0
  require same.width * a.height == same.height * a.width
  claim add_up(same, b, whole)
}

proof fn part_is_narrower(a: Proportions, b: Proportions, whole: Proportions) {
  require add_up(a, b, whole)
  claim a.width * whole.height < a.height * whole.width
}

proof fn one_shape_fills(a: Proportions, b: Proportions, other: Proportions, whole: Proportions) {
  require add_up(a, b, whole) and add_up(a, other, whole)
  claim b.width * other.height == b.height * other.width

  scale = a.height * whole.height
  prove b.width * other.height * scale == b.height * other.width * scale
}
