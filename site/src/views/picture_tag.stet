import ../rules/pictures { Picture }
import ../scene/geometry { Area }
import ./artwork { Artwork }
import ./box { Box }

// It's no larger than a handle's reach, so that tags don't hide each other.
const card = Area { x: -13.0, y: -14.0, width: 26.0, height: 28.0 }
const space = Area { x: -11.5, y: -12.5, width: 23.0, height: 17.0 }

// A picture over its shape. Two of a wall's pictures can have the same shape.
pub view PictureTag(picture: Picture, is_marked: Bool) {
  <g class="tag" class.marked-tag={is_marked}>
    <Box class="card" area={card} rx="3"/>
    <Artwork picture={picture} area={space.fitted(picture.shape())}/>
    <text y="9.5">{picture.shape().text()}</text>
  </g>
}
