// The room, with the frame on its wall and the pictures that are still on its floor.
import ../scene/scene { Scene }
import ../scene/spots { midpoint }
import ../state/activation
import ../state/drag
import ../state/game
import ../state/hand
import ../state/hints
import ../state/screen
import ./handle { Cord, HandleView }
import ./label { Label }
import ./marks { Marks }
import ./pieces { Carried, Piece }
import ./room { Floor, Frame, Gap, Gleam, Invitation }
import ./targets { Targets }

pub view StageView() {
  // With something in hand, a click anywhere puts it at the nearest dot, or else on the floor.
  <div
    id="room"
    role="presentation"
    on.pointermove={if hand.is_holding and drag.carried_at is none { aim(event) }}
    on.click={
      aim(event)
      hand.put()
    }
  >
    <svg
      id="stage"
      class.solved={hand.shows_solved}
      viewBox="0 0 {screen.stage.width} {screen.stage.height}"
      preserveAspectRatio="xMidYMax meet"
      role="group"
      aria-label="The wall"
      on.keydown={activation.put(event)}
    >
      <Backdrop scene={hand.scene}/>
      <Foreground scene={drag.scene}/>
    </svg>
  </div>
}

fn aim(event: PointerEvent) {
  hand.point_at(screen.stage.point_under(event.x, event.y, event.width, event.height))
}

view Backdrop(scene: Scene) {
  <Floor stage={screen.stage}/>
  <Frame area={scene.frame} shape={game.wall.puzzle.frame} molding={screen.stage.molding}/>
  if scene.bare is some(bare) {
    <Gap bare={bare} outside={scene.frame.grown(screen.stage.molding)}/>
  }
  if scene.hung is none and not hand.is_holding { <Invitation frame={scene.frame}/> }
}

view Foreground(scene: Scene) {
  for sprite in scene.sprites() { <Piece sprite={sprite}/> }
  if drag.carried_at is not none { <Carried scene={scene}/> }
  if hints.step is some(step) { <Marks step={step} scene={scene}/> }
  for placed in scene.floor if placed.sprites.size > 1 key placed.block {
    <Label
      class="group-shape"
      text={placed.shape.text()}
      at={midpoint(placed.area, :bottom, -12.0)}
    />
  }
  if hand.is_holding {
    <Targets/>
  } else if hand.shows_solved {
    <Gleam frame={scene.frame}/>
  } else if scene.hung is some(hung) {
    // The cords come first, so that none crosses a tag's picture.
    for handle in hand.handles { <Cord handle={handle}/> }
    for handle in hand.handles { <HandleView handle={handle} hung={hung}/> }
  }
}
