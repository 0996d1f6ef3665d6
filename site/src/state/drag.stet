// Carrying a piece with a mouse or a finger.
import browser
import page
import extra/sortable/dragging
import ../rules/pictures { Picture }
import ../scene/geometry { Point }
import ./game
import ./hand
import ./screen

const full_clearance = 36.0

// A finger hides what's under it, so it carries a piece this many pixels above itself. That shrinks
// near the window's bottom, or the lowest dots would be out of reach.
fn clearance(finger_y: F64) -> F64 {
  ((F64(Window.size().1) - finger_y) / 2.0).clamp(0.0, full_clearance)
}

var is_finger = false

// Where on the stage the piece is, for as long as it's being dragged.
var position: Point? = none
pub live carried_at = if hand.is_holding { @position } else { none }

// The scene, with what's being dragged under the pointer.
pub live scene = match (hand.held.first(), @position) {
  (some(picture), some(point)) => hand.scene.carrying(picture, point)
  else => hand.scene
}

live gesture = dragging.drag<List<Picture>>(
  on.lift: lift(value),
  on.follow: follow(),
  on.drop: drop(),
  on.cancel: cancel(),
)

// Call this at a press, which becomes a drag if the pointer then moves.
pub fn begin(group: List<Picture>, event: PointerEvent) {
  if @gesture.begin(group, event.handle, on_handle: true) { @is_finger = event.touch }
}

fn lift(group: [Picture]) {
  // Otherwise letting go over the piece would count as a click on it.
  @gesture.capture_in(document.element("div#room"))
  hand.pick_up(group)
  follow()
}

fn follow() {
  stage = page.rect("#stage") else return
  pointer = @gesture.pointer
  x = pointer.x - stage.x
  y = pointer.y - stage.y - if @is_finger { clearance(pointer.y) } else { 0.0 }
  point = screen.stage.point_under(x, y, stage.width, stage.height)
  @position = point
  hand.point_at(point, is_dragging: true)
}

fn drop() {
  @position = none
  hand.put()
}

pub fn cancel() {
  @gesture.stop()
  @position = none
  hand.let_go()
}

// What's held or only pressed was chosen from the board as it was, and may be no group any more.
task cancel_when_things_change {
  restart on game.board, screen.stage

  cancel()
}
