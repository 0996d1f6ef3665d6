import ../rules/block { Block }
import ../rules/ratio { Ratio }
import ../scene/geometry { Area }
import ../scene/placed { place }
import ./artwork { Artwork }
import ./box { Box }

const space = Area { x: 6.0, y: 6.0, width: 168.0, height: 108.0 }

// A small frame, with a block in it or else its own shape.
pub view Miniature(shape: Ratio, block: Block?, ...svg) {
  frame = space.fitted(shape)

  <svg viewBox="0 0 180 120" ...>
    <Box class="molding" area={frame.grown(5.0)}/>
    <Box class="backing" area={frame}/>
    if block is some(hung) {
      for sprite in place(hung, frame).sprites {
        <Artwork picture={sprite.picture} area={sprite.area}/>
      }
    }
    if block is none { <text x="90" y="60">{shape.text()}</text> }
  </svg>
}
