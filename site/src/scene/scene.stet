// Where the frame and every block are drawn.
import ../rules/block { Block }
import ../rules/board { Board, Destination }
import ../rules/layout { lay_out }
import ../rules/pictures { Picture }
import ../rules/puzzle
import ../rules/ratio { Ratio }
import ./geometry { Area, Point, around }
import ./placed { Placed, Sprite, place }

// A stage has its own units, and the browser scales it to the window.
pub data Stage {
  width: F64,
  height: F64,
  wall: Area,
  molding: F64,
  baseboard: F64,
  floor: Area,
  blocks_in_a_row: Int,
  label_scale: F64,
}

// The stage's point under a pixel of an element of this size, in which it stands at the bottom
// middle.
pub fn Stage.point_under(self, x: F64, y: F64, width: F64, height: F64) -> Point {
  scale = min(width / @width, height / @height)
  Point { x: (x - width / 2.0) / scale + @width / 2.0, y: (y - height) / scale + @height }
}

pub const wide_stage = Stage {
  width: 920.0,
  height: 730.0,
  wall: Area { x: 60.0, y: 74.0, width: 800.0, height: 400.0 },
  molding: 24.0,
  baseboard: 640.0,
  floor: Area { x: 24.0, y: 556.0, width: 872.0, height: 140.0 },
  blocks_in_a_row: 8,
  label_scale: 1.0,
}

pub const narrow_stage = Stage {
  width: 400.0,
  height: 500.0,
  wall: Area { x: 28.0, y: 42.0, width: 344.0, height: 250.0 },
  molding: 14.0,
  baseboard: 380.0,
  floor: Area { x: 8.0, y: 334.0, width: 384.0, height: 144.0 },
  blocks_in_a_row: 4,
  label_scale: 0.8,
}

const floor_spacing = 20.0

// A carried block shrinks a little, so as not to hide where it's going.
const carried_scale = 0.75

pub data BareWall { area: Area, shape: Ratio, filled_by: Destination }

pub data Scene { frame: Area, hung: Placed?, bare: BareWall?, floor: List<Placed> }

pub fn Scene.new(stage: Stage, frame_shape: Ratio, board: Board) -> Scene {
  frame = stage.wall.fitted(frame_shape)
  hung = board.hung.map(block => place(block, frame))
  bare = if hung is some(placed) { bare_wall(frame, frame_shape, placed) } else { none }
  Scene { frame, hung, bare, floor: fill_floor(stage, board.floor) }
}

fn bare_wall(frame: Area, frame_shape: Ratio, hung: Placed) -> BareWall? {
  pictures = hung.block.pictures()
  match try puzzle.gap(hung.shape, frame_shape) {
    :beside(shape) => {
      area = Area { ..frame, x: hung.area.right(), width: frame.width - hung.area.width }
      BareWall { area, shape, filled_by: :beside(:right, pictures) }
    }
    :above(shape) => {
      area = Area { ..frame, height: frame.height - hung.area.height }
      BareWall { area, shape, filled_by: :beside(:top, pictures) }
    }
  }
}

fn fill_floor(stage: Stage, blocks: [Block]) -> List<Placed> {
  if blocks.is_empty() { return [] }
  rows = blocks.size.ceil_div(stage.blocks_in_a_row)
  height = (stage.floor.height + floor_spacing) / F64(rows) - floor_spacing
  var placed = List<Placed>()
  for index, row in blocks.chunks(blocks.size.ceil_div(rows)) {
    y = stage.floor.y + F64(index) * (height + floor_spacing)
    placed.append(fill_row(Area { ..stage.floor, y, height }, row))
  }

  placed
}

// Stands the blocks side by side in the middle of `row`, and shrinks them all if they're too wide.
fn fill_row(row: Area, blocks: [Block]) -> List<Placed> {
  widths = blocks.map(block => resting_width(block, row.height))
  spacing = floor_spacing * F64(blocks.size - 1)
  shrink = min(1.0, (row.width - spacing) / widths.sum())
  var x = row.center().x - (widths.sum() * shrink + spacing) / 2.0, placed = List<Placed>()
  for index, block in blocks {
    width = widths[index] * shrink
    placed.push(place(block, Area { ..row, x, width }))
    x += width + floor_spacing
  }

  placed
}

// On the floor each picture gets about the same area, so that no size there looks like a clue.
fn resting_width(block: Block, max_height: F64) -> F64 {
  aspect = lay_out(block).shape().to_float()
  area = 0.66 * max_height * max_height * F64(block.pictures().size)
  min((area * aspect).sqrt(), max_height * aspect)
}

// The scene with one of the floor's blocks picked up, and held at `point`.
pub fn Scene.carrying(self, picture: Picture, point: Point) -> Scene {
  floor = @floor.map(placed => {
    if not placed.block.pictures().has(picture) { return copy placed }
    (width, height) = (placed.area.width * carried_scale, placed.area.height * carried_scale)
    place(placed.block, around(point, width, height))
  })

  Scene { ..self, floor }
}

// Every picture, in an order that doesn't depend on where it is, so that it keeps its element.
pub fn Scene.sprites(self) -> List<Sprite> {
  var sprites = @floor.flat_map(placed => placed.sprites)
  if @hung is some(hung) { sprites.extend(hung.sprites) }
  sprites.sorted_by(sprite => Int(sprite.picture))
}

// The block on the floor that has this picture in it.
pub fn Scene.on_floor(self, picture: Picture) -> Placed? {
  @floor.first_where(placed => placed.block.pictures().has(picture))
}
