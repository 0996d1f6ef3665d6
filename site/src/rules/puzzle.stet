// What a wall asks for, and whether an arrangement gives it.
import ./block { Block, copies }
import ./layout { Layout, Tile, area_of, lay_out, showing, total_area }
import ./meaning { has_shape }
import ./pictures { Picture, Selection, occurrences }
import ./ratio { Ratio }

pub type Demand = largest(Picture) | touching(Picture, Picture)

pub fn Demand.pictures(self) -> List<Picture> {
  match self {
    :largest(picture) => [picture]
    :touching(a, b) => [a, b]
  }
}

pub data Puzzle { pictures: Selection, frame: Ratio, demands: List<Demand> }

// The only judge of a wall. It knows no answer, so it accepts any arrangement that keeps the rules.
pub fn Puzzle.is_solved_by(self, block: Block) -> Bool {
  spec hung = lay_out(block)
  spec has_each_once = every picture: Picture {
    copies(block, picture) == if @pictures.has(picture) { 1 } else { 0 }
  }

  spec has_frames_shape = hung.width * @frame.height == hung.height * @frame.width
  claim result == (has_each_once and has_frames_shape and @demands.all(it => is_met(it, hung)))

  // The same, with the block's shape worked out from the brief, and not by `lay_out`.
  claim result
    == (has_each_once
      and has_shape(block, @frame.width, @frame.height)
      and @demands.all(it => is_met(it, hung)))

  // A near miss never wins: made as tall as the frame, the pictures cover all of the frame's area.
  claim if result {
    total_area(hung.tiles) * @frame.height == @frame.width * hung.height * hung.height
  }

  // Nobody wins by leaving a picture out.
  claim if result {
    every picture in @pictures { showing(hung.tiles, picture) == 1 }
  }

  used = block.pictures()
  if Picture.all.any(picture => occurrences(used, picture) != occurrences(@pictures, picture)) {
    return false
  }

  layout = lay_out(block)
  gap(layout.shape(), @frame) is none and @demands.all(demand => is_met(demand, layout))
}

// The part of the frame that a block leaves bare, when it's as large as the frame allows.
pub type Gap = beside(Ratio) | above(Ratio)

pub fn gap(block: Ratio, frame: Ratio) -> Gap? {
  claim (result is none) == (block.width * frame.height == block.height * frame.width)

  // Docking a piece of the gap's shape there would give the frame's proportions.
  claim if result is some(:beside(piece)) {
    (block.width * piece.height + piece.width * block.height) * frame.height
      == block.height * piece.height * frame.width
  }

  claim if result is some(:above(piece)) {
    (block.height * piece.width + piece.height * block.width) * frame.width
      == block.width * piece.width * frame.height
  }

  spare = frame.width * block.height - block.width * frame.height
  if spare > 0 {
    Gap.beside(Ratio(spare, frame.height * block.height))
  } else if spare < 0 {
    Gap.above(Ratio(frame.width * block.width, -spare))
  } else {
    none
  }
}

pub fn is_met(demand: Demand, layout: Layout) -> Bool {
  // Size is area, and a tie isn't enough.
  claim if demand is :largest(picture) {
    result == any own in layout.tiles {
      own.picture == picture and every other in layout.tiles {
        other.picture == picture or area_of(other) < area_of(own)
      }
    }
  }

  claim if demand is :touching(a, b) {
    result == any one in layout.tiles {
      any other in layout.tiles {
        one.picture == a and other.picture == b and share_an_edge(one, other)
      }
    }
  }

  tiles = layout.tiles
  match demand {
    :largest(picture) => tiles.any(own => own.picture == picture and outgrows_the_rest(own, tiles))
    :touching(a, b) => tiles.any(own => own.picture == a and touches(own, b, tiles))
  }
}

fn outgrows_the_rest(own: Tile, tiles: [Tile]) -> Bool {
  tiles.all(other => other.picture == own.picture or other.area() < own.area())
}

fn touches(own: Tile, picture: Picture, tiles: [Tile]) -> Bool {
  tiles.any(other => other.picture == picture and share_an_edge(own, other))
}

// Meeting at a corner isn't enough.
fn share_an_edge(a: Tile, b: Tile) -> Bool {
  claim result
    == (((a.right() == b.left or b.right() == a.left) and a.top < b.bottom() and b.top < a.bottom())
      or ((a.bottom() == b.top or b.bottom() == a.top)
        and a.left < b.right()
        and b.left < a.right()))

  across = min(a.right(), b.right()) - max(a.left, b.left)
  down = min(a.bottom(), b.bottom()) - max(a.top, b.top)
  (across == 0 and down > 0) or (down == 0 and across > 0)
}
