import ../rules/pictures { Picture }
import ../scene/geometry { Area, around, origin }
import ../scene/sizes { tag_height, tag_width }
import ./artwork { Artwork }
import ./box { Box }

const card = around(origin, tag_width, tag_height)
const space = Area { x: -11.5, y: -12.5, width: 23.0, height: 17.0 }

// A picture over its shape. Two of a wall's pictures can have the same shape.
pub view PictureTag(picture: Picture, is_marked: Bool) {
  <g class="tag" class.marked-tag={is_marked}>
    <Box class="card" area={card} rx="3"/>
    <Artwork picture={picture} area={space.fitted(picture.shape())}/>
    <text y="9.5">{picture.shape().text()}</text>
  </g>
}
