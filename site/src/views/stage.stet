// The room, with the frame on its wall and the pictures that are still on its floor.
import ../scene/geometry { Point }
import ../scene/placed { Sprite }
import ../scene/scene { Scene, wide_stage }
import ../state/game
import ./artwork { Artwork }
import ./room { Floor, Frame, Gap }
import ./tag { Tag, tag_width }

pub view StageView() {
  stage = wide_stage
  scene = Scene(stage, game.wall.puzzle.frame, game.board)

  <svg
    id="stage"
    viewBox="0 0 {stage.width} {stage.height}"
    preserveAspectRatio="xMidYMax meet"
    role="group"
    aria-label="The wall"
  >
    <Floor stage={stage}/>
    <Frame area={scene.frame} shape={game.wall.puzzle.frame} molding={stage.molding}/>
    if scene.bare is some(bare) { <Gap bare={bare}/> }
    for sprite in scene.sprites() { <Piece sprite={sprite}/> }
  </svg>
}

view Piece(sprite: Sprite) {
  shape = sprite.picture.shape().text()
  corner = Point { x: sprite.area.x, y: sprite.area.bottom() }

  <g class="piece" role="img" aria-label={sprite.picture.title}>
    <Artwork class="artwork" picture={sprite.picture} area={sprite.area}/>
    <Tag text={shape} at={corner.moved(tag_width(shape) / 2.0 + 3.0, -12.0)}/>
  </g>
}
