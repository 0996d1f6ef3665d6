// The room, with the frame on its wall and the pictures that are still on its floor.
import ../rules/edges
import ../scene/spots { midpoint }
import ../state/drag
import ../state/game
import ../state/hand
import ../state/screen
import ./clip { Clip }
import ./pieces { Carried, Piece, is_activation }
import ./room { Floor, Frame, Gap, Gleam, Invitation }
import ./tag { Tag }
import ./targets { Targets }

pub view StageView() {
  stage = screen.stage
  scene = match (hand.held.first(), drag.carried_at) {
    (some(picture), some(point)) => hand.scene.carrying(picture, point)
    else => hand.scene
  }

  fn follow(event: PointerEvent) {
    hand.point_at(screen.stage.point_under(event.x, event.y, event.width, event.height))
  }

  // The focus may be on a dot that's about to go, so it moves to what was carried.
  fn put_by_key(key: KeyEvent) {
    if not is_activation(key) { return }
    picture = hand.held.first() else return
    key.prevent_default()
    hand.put()
    Window.focus("piece-{picture.name}")
  }

  <svg
    id="stage"
    class.solved={hand.shows_solved}
    viewBox="0 0 {stage.width} {stage.height}"
    preserveAspectRatio="xMidYMax meet"
    role="group"
    aria-label="The wall"
    on.pointermove={if hand.is_holding and drag.carried_at is none { follow(event) }}
    on.keydown={put_by_key(event)}
    on.click={
      if not hand.is_holding { return }
      follow(event)
      hand.put()
    }
  >
    <Floor stage={stage}/>
    <Frame area={scene.frame} shape={game.wall.puzzle.frame} molding={stage.molding}/>
    if scene.bare is some(bare) { <Gap bare={bare}/> }
    if scene.hung is none and not hand.is_holding { <Invitation frame={scene.frame}/> }
    for sprite in scene.sprites() { <Piece sprite={sprite}/> }
    if hand.shows_solved { <Gleam frame={scene.frame}/> }
    for placed in scene.floor if placed.sprites.size > 1 key placed.block {
      <Tag
        class="group-shape"
        text={placed.shape.text()}
        at={midpoint(placed.area, :bottom, -12.0)}
      />
    }
    if drag.carried_at is not none { <Carried scene={scene}/> }
    if hand.is_holding {
      <Targets/>
    } else if scene.hung is some(hung) and not hand.shows_solved {
      for seam in edges.seams(hung.block) key seam.pictures() { <Clip seam={seam} hung={hung}/> }
    }
  </svg>
}
