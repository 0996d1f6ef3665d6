// Where every picture of a wall is: in the one block that hangs in the frame, or on the floor.
import ./block { Block, copies }
import ./edits { Side, copies_if_any }
import ./pictures { Picture, Selection, occurrences }

// Where a player can put what they're carrying.
pub type Destination =
  | empty_frame
  | floor
  | beside(side: Side, target: List<Picture>)
  | instead_of(Picture)

spec fn copies_in(blocks: [Block], picture: Picture) -> Int {
  blocks.sum(block => copies(block, picture))
}

pub type Board {
  pub readonly pictures: Selection,
  pub readonly hung: Block?,
  pub readonly floor: List<Block>,
}
  // Each of the wall's pictures is in exactly one place, and no other picture is anywhere.
  claim every picture: Picture {
    copies_if_any(@hung, picture) + copies_in(@floor, picture)
      == if @pictures.has(picture) { 1 } else { 0 }
  }

pub fn Board.new(take pictures: Selection) -> Board {
  floor = one_by_one(pictures)
  Board { pictures, hung: none, floor }
}

fn one_by_one(pictures: [Picture]) -> List<Block> {
  claim every picture: Picture { copies_in(result, picture) == pictures.count_of(picture) }

  var blocks = List<Block>()
  for picture in pictures { blocks.push(:single(picture)) }

  blocks
}

// Gives none unless the blocks hold just these pictures, once each.
pub fn Board.of(pictures: Selection, hung: Block?, floor: List<Block>) -> Board? {
  var found = pictures_in(floor)
  if hung is some(block) { found.append(block.pictures()) }
  if Picture.all.any(picture => occurrences(found, picture) != occurrences(pictures, picture)) {
    return none
  }

  Board { pictures, hung, floor }
}

fn pictures_in(blocks: [Block]) -> List<Picture> {
  claim every picture: Picture { result.count_of(picture) == copies_in(blocks, picture) }

  var pictures = List<Picture>()
  for block in blocks { pictures.append(block.pictures()) }

  pictures
}

// Takes a group from the frame or the floor to `destination`. If that's no place for it, as when
// the frame isn't empty, the group ends up on the floor.
pub fn Board.carry(edit self, group: [Picture], destination: Destination) {
  claim @pictures == old @pictures

  if destination is :instead_of(other) and group is [picture] { return @swap(picture, other) }
  @take_down(group)
  at = @find_on_floor(group) else return
  match destination {
    :empty_frame => @hang(at)
    :beside(side, target) => @dock(at, side, target)
    :floor | :instead_of(_) => {}
  }
}

// The block that one of this wall's groups is in, on the floor or else in the frame.
pub fn Board.block_with(self, group: [Picture]) -> Block? {
  if @find_on_floor(group) is some(at) { @floor[at] } else { @hung }
}

// The position of the floor's block that has any of the group in it.
pub fn Board.find_on_floor(self, group: [Picture]) -> Int? {
  @floor.find_where(block => edits.only(block, group) is not none)
}

fn Board.take_down(edit self, group: [Picture]) {
  hung = @hung else return
  piece = edits.only(hung, group) else return
  @hung = edits.without(hung, group)
  @floor.push(piece)
}

fn Board.hang(edit self, at: Int) {
  if @hung is none { @hung = @floor.remove(at) }
}

fn Board.dock(edit self, at: Int, side: Side, target: [Picture]) {
  piece = @floor[at]
  if @hung is some(hung) and edits.dock(hung, piece, side, target) is some(docked) {
    @hung = docked
    _ = @floor.remove(at)
  } else if @find_on_floor(target) is some(other) and other != at {
    @floor[other] = edits.dock(@floor[other], piece, side, target) else return
    _ = @floor.remove(at)
  }
}

fn Board.swap(edit self, a: Picture, b: Picture) {
  if not (@pictures.has(a) and @pictures.has(b)) { return }
  @hung = @hung.map(block => edits.swapped(block, a, b))
  @floor = all_swapped(@floor, a, b)
}

fn all_swapped(blocks: [Block], a: Picture, b: Picture) -> List<Block> {
  claim every picture: Picture {
    copies_in(result, picture) == copies_in(blocks, edits.partner(picture, a, b))
  }

  var changed = List<Block>()
  for block in blocks { changed.push(edits.swapped(block, a, b)) }

  changed
}

// Leaves a group on the floor as single pictures.
pub fn Board.separate(edit self, group: [Picture]) {
  claim @pictures == old @pictures

  @take_down(group)
  at = @find_on_floor(group) else return
  singles = one_by_one(@floor.remove(at).pictures())
  @floor.append(singles)
}
