// What the player is holding, and where they're aiming it. Picking something up doesn't change the
// game's board, so an interrupted move has nothing to undo.
import ../rules/board { Board, Destination }
import ../rules/edits { Side }
import ../rules/pictures { Picture }
import ../scene/geometry { Point }
import ../scene/handles { handles_for }
import ../scene/scene { Scene }
import ../scene/spots { Spot, aimed_at, next_toward, spots_for }
import ./game
import ./screen
import ./sound

pub var held = List<Picture>()
pub var aim: Spot? = none

pub live is_holding = not @held.is_empty()
pub live shows_solved = game.is_solved and not @is_holding

// The board as it's shown, with what's held taken down to the floor and the rest closed up.
pub live shown = after_carrying(game.board, @held, :floor)
pub live scene = Scene(screen.stage, game.wall.puzzle.frame, @shown)
pub live handles = handles_for(@scene)
pub live spots = if @is_holding { spots_for(@scene, @held) } else { List<Spot>() }

// The block that would come of putting what's held where it's aimed.
pub live outcome = after_carrying(game.board, @held, @destination).block_with(@held)
live destination = @aim?.destination else Destination.floor

fn after_carrying(take board: Board, group: [Picture], destination: Destination) -> Board {
  var changed = board
  changed.carry(group, destination)
  changed
}

// A picture in the frame moves by itself, but one on the floor brings its whole block.
pub fn group_of(picture: Picture) -> List<Picture> {
  @scene.on_floor(picture)?.block.pictures() else [picture]
}

pub fn pick_up(group: [Picture]) {
  @held = group
  @aim = none
}

pub fn let_go() { pick_up([]) }

pub fn aim_at(take spot: Spot) { @aim = spot }

pub fn point_at(point: Point, is_dragging: Bool = false) {
  @aim = aimed_at(@spots, @scene, point, is_dragging)
}

// The keyboard starts at the gap, which is the likeliest place.
pub fn aim_at_gap() {
  @aim = @spots.first_where(spot => spot.destination == @scene.bare?.filled_by) else @spots.first()
}

pub fn aim_toward(side: Side) {
  from = @aim?.at else return aim_at_gap()
  if next_toward(@spots, from, side) is some(next) { @aim = next }
}

// Puts what's held where it's aimed, or else on the floor.
pub fn put() {
  if not @is_holding { return }
  game.carry(@held, @destination)
  land()
}

// Ends a move that has put a piece somewhere.
pub fn land() {
  let_go()
  sound.knock()
  if game.is_solved { sound.chime() }
}

pub fn put_down() {
  @aim = none
  put()
}

pub fn take_apart() {
  if @held.size > 1 { game.separate(@held) }
  let_go()
}
