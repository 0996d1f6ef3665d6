import ../rules/block { Block }
import ../rules/pictures { Picture }
import ../rules/ratio { Ratio }
import ../scene/geometry { Area }
import ../scene/placed { place }
import ./artwork { Artwork }
import ./box { Box }

const space = Area { x: 6.0, y: 6.0, width: 168.0, height: 108.0 }

// A small frame, which shows just those of the block's pictures that are in `shown`.
pub view Miniature(shape: Ratio, block: Block?, shown: [Picture] = Picture.all, ...svg) {
  frame = space.fitted(shape)

  <svg viewBox="0 0 180 120" ...>
    <Box class="molding" area={frame.grown(5.0)}/>
    <Box class="backing" area={frame}/>
    if block is some(hung) {
      for sprite in place(hung, frame).sprites if shown.has(sprite.picture) {
        <Artwork picture={sprite.picture} area={sprite.area}/>
      }
    }
    if block is none { <text x="90" y="60">{shape.text()}</text> }
  </svg>
}
