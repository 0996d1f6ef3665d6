// Where every picture of a wall is: in the one block that hangs in the frame, or on the floor.
import ./block { Block, copies }
import ./edits { Side, copies_if_any }
import ./move_lemmas { Merge, is_block_of, merge_docks, taking_down }
import ./moves { blocks_with, can_dock, can_lift, is_hung, is_just, is_on_floor, lies }
import ./notation { write }
import ./pictures { Picture, Selection, occurrences }
import ./puzzle { Puzzle }
import ./sides { first_of, has }

// Where a player can put what they're carrying.
pub type Destination =
  | empty_frame
  | floor
  | beside(side: Side, target: List<Picture>)
  | instead_of(Picture)

pub spec fn copies_in(blocks: [Block], picture: Picture) -> Int {
  blocks.sum(block => copies(block, picture))
}

pub type Board {
  pub readonly pictures: Selection,
  pub readonly hung: Block?,
  pub readonly floor: List<Block>,
}
  // Each of the wall's pictures is in exactly one place, and no other picture is anywhere.
  claim every picture: Picture {
    copies_if_any(@hung, picture) + copies_in(@floor, picture)
      == if @pictures.has(picture) { 1 } else { 0 }
  }

pub fn Board.new(take pictures: Selection) -> Board {
  claim result.pictures == pictures and result.hung is none
  claim every a: Picture, side: Side, b: Picture { not lies(result, a, side, b) }

  floor = one_by_one(pictures)
  Board { pictures, hung: none, floor }
}

fn one_by_one(pictures: [Picture]) -> List<Block> {
  claim every picture: Picture { copies_in(result, picture) == pictures.count_of(picture) }
  claim every a: Picture, side: Side, b: Picture { blocks_with(result, a, side, b) == 0 }

  var blocks = List<Block>()
  for picture in pictures { blocks.push(:single(picture)) }

  blocks
}

// Gives none unless the blocks hold just these pictures, once each.
pub fn Board.of(pictures: Selection, hung: Block?, floor: List<Block>) -> Board? {
  claim (result is not none) == every picture: Picture {
    copies_if_any(hung, picture) + copies_in(floor, picture)
      == if pictures.has(picture) { 1 } else { 0 }
  }

  claim if result is some(board) {
    board.pictures == pictures and board.hung == hung and board.floor == floor
  }

  var found = pictures_in(floor)
  if hung is some(block) { found.append(block.pictures()) }
  if Picture.all.any(picture => occurrences(found, picture) != occurrences(pictures, picture)) {
    return none
  }

  Board { pictures, hung, floor }
}

fn pictures_in(blocks: [Block]) -> List<Picture> {
  claim every picture: Picture { result.count_of(picture) == copies_in(blocks, picture) }

  var pictures = List<Picture>()
  for block in blocks { pictures.append(block.pictures()) }

  pictures
}

// Takes a group from the frame or the floor to `destination`. If that's no place for it, as when
// the frame isn't empty, the group ends up on the floor.
pub fn Board.carry(edit self, group: [Picture], destination: Destination) {
  claim @pictures == old @pictures
  claim if destination is :floor and can_lift(old self, group) {
    moves.is_put_down(old self, self, group)
  }

  claim if destination is :empty_frame
      and can_lift(old self, group)
      and (every picture: Picture { group.has(picture) or not is_hung(old self, picture) }) {
    moves.is_hung_alone(old self, self, group)
  }

  claim if destination is :beside(side, target)
      and can_lift(old self, group)
      and can_dock(old self, group, target) {
    moves.is_docked(old self, self, group, side, target)
  }

  claim if destination is :instead_of(other)
      and group is [picture]
      and @pictures.has(picture)
      and @pictures.has(other) {
    moves.is_swapped(old self, self, picture, other)
  }

  if destination is :instead_of(other) and group is [picture] { return @swap(picture, other) }
  @take_down(group)
  match destination {
    :empty_frame => @hang(group)
    :beside(side, target) => {
      prove if can_lift(old self, group) and can_dock(old self, group, target) {
        can_dock(self, group, target)
      }

      @dock(group, side, target)
    }
    :floor | :instead_of(_) => {}
  }
}

// There's a picture in the frame, or a group on the floor.
pub fn Board.is_begun(self) -> Bool {
  @hung is not none or @floor.any(block => block is :pair(_, _, _))
}

pub fn Board.solves(self, puzzle: Puzzle) -> Bool {
  @hung is some(block) and puzzle.is_solved_by(block)
}

// A row that's joined in another order is the same row to a player, though it's not an equal block.
pub fn Board.looks_like(self, other: Board) -> Bool {
  @hung.map(block => write(block)) == other.hung.map(block => write(block))
    and @floor.map(block => write(block)) == other.floor.map(block => write(block))
}

// The block that one of this wall's groups is in, on the floor or else in the frame.
pub fn Board.block_with(self, group: [Picture]) -> Block? {
  if @find_on_floor(group) is some(at) { @floor[at] } else { @hung }
}

// The position of the floor's block that has any of the group in it.
pub fn Board.find_on_floor(self, group: [Picture]) -> Int? {
  claim if result is some(at) {
    0 <= at < @floor.size and first_of(@floor[at], group) is not none
  } else {
    every block in @floor, picture in group { not has(block, picture) }
  }

  @floor.find_where(block => edits.only(block, group) is not none)
}

fn Board.take_down(edit self, group: [Picture]) {
  claim if can_lift(old self, group) {
    moves.is_put_down(old self, self, group) and is_on_floor(self, group)
  }

  claim if (every picture: Picture { group.has(picture) or not is_hung(old self, picture) }) {
    @hung is none
  }

  hung = @hung else return
  prove has(hung, sides.any_of(hung))
  piece = edits.only(hung, group) else return
  @hung = edits.without(hung, group)
  @floor.push(piece)
  proof taking_down(old self, self, @floor[@floor.size - 1], group)
}

fn Board.hang(edit self, group: [Picture]) {
  claim every a: Picture, side: Side, b: Picture {
    lies(self, a, side, b) == lies(old self, a, side, b)
  }

  claim if is_on_floor(old self, group) and old @hung is none {
    every picture: Picture { is_hung(self, picture) == group.has(picture) }
  }

  at = @find_on_floor(group) else return
  if @hung is none { @hung = @floor.remove(at) }
}

fn Board.dock(edit self, group: [Picture], side: Side, target: [Picture]) {
  claim if is_on_floor(old self, group) and can_dock(old self, group, target) {
    moves.is_docked(old self, self, group, side, target)
  }

  at = @find_on_floor(group) else return
  piece = @floor[at]
  prove if is_on_floor(self, group) { is_just(piece, group) }
  if @hung is some(hung) and edits.dock(hung, piece, side, target) is some(docked) {
    spec merge = Merge { piece, block: hung, joined: docked, in_frame: true }
    @hung = docked
    _ = @floor.remove(at)
    proof merge_docks(old self, self, merge, group, side, target)
  } else if @find_on_floor(target) is some(other) and other != at {
    docked = edits.dock(@floor[other], piece, side, target) else return
    spec merge = Merge { piece, block: @floor[other], joined: docked, in_frame: false }
    prove is_block_of(self, merge.piece, false) and is_block_of(self, merge.block, false)
    prove sides.share_none(merge.block, merge.piece)
    @floor[other] = docked
    _ = @floor.remove(at)
    prove is_block_of(self, merge.joined, false)
    proof merge_docks(old self, self, merge, group, side, target)
  }
}

fn Board.swap(edit self, a: Picture, b: Picture) {
  claim if @pictures.has(a) and @pictures.has(b) { moves.is_swapped(old self, self, a, b) }

  if not (@pictures.has(a) and @pictures.has(b)) { return }
  @hung = @hung.map(block => edits.swapped(block, a, b))
  @floor = all_swapped(@floor, a, b)
}

fn all_swapped(blocks: [Block], a: Picture, b: Picture) -> List<Block> {
  claim every picture: Picture {
    copies_in(result, picture) == copies_in(blocks, edits.partner(picture, a, b))
  }

  claim every x: Picture, side: Side, y: Picture {
    blocks_with(result, x, side, y)
      == blocks_with(blocks, edits.partner(x, a, b), side, edits.partner(y, a, b))
  }

  var changed = List<Block>()
  for block in blocks { changed.push(edits.swapped(block, a, b)) }

  changed
}

// Leaves a group on the floor as single pictures.
pub fn Board.separate(edit self, group: [Picture]) {
  claim @pictures == old @pictures
  claim if can_lift(old self, group) { moves.is_taken_apart(old self, self, group) }

  @take_down(group)
  at = @find_on_floor(group) else return
  spec lifted = self
  spec block = @floor[at]
  prove is_block_of(self, block, false)
  singles = one_by_one(@floor.remove(at).pictures())
  @floor.append(singles)
  prove every a: Picture, side: Side, b: Picture {
    lies(self, a, side, b) == (lies(lifted, a, side, b) and not has(block, a) and not has(block, b))
  }
}
