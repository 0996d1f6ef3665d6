// The room, with the frame on its wall and the pictures that are still on its floor.
import ../rules/edges
import ../state/game
import ../state/hand
import ./pieces { Clip, Piece }
import ./room { Floor, Frame, Gap }
import ./targets { Targets }

pub view StageView() {
  (stage, scene) = (hand.stage, hand.scene)

  fn follow(event: PointerEvent) {
    hand.point_at(hand.stage.point_under(event.x, event.y, event.width, event.height))
  }

  <svg
    id="stage"
    viewBox="0 0 {stage.width} {stage.height}"
    preserveAspectRatio="xMidYMax meet"
    role="group"
    aria-label="The wall"
    on.pointermove={if hand.is_holding { follow(event) }}
    on.click={
      if not hand.is_holding { return }
      follow(event)
      hand.put()
    }
  >
    <Floor stage={stage}/>
    <Frame area={scene.frame} shape={game.wall.puzzle.frame} molding={stage.molding}/>
    if scene.bare is some(bare) { <Gap bare={bare}/> }
    if scene.hung is none and not hand.is_holding {
      <text class="invitation" x={scene.frame.center().x} y={scene.frame.center().y}>
        "Bring a picture here"
      </text>
    }
    for sprite in scene.sprites() { <Piece sprite={sprite}/> }
    if hand.is_holding {
      <Targets/>
    } else if scene.hung is some(hung) {
      for seam in edges.seams(hung.block) key seam.pictures() { <Clip seam={seam} hung={hung}/> }
    }
  </svg>
}
