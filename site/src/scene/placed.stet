// A block that has been given a place on the stage.
import ../rules/block { Block }
import ../rules/edits
import ../rules/layout { lay_out }
import ../rules/pictures { Picture }
import ../rules/ratio { Ratio }
import ./geometry { Area }

pub data Sprite { key picture: Picture, area: Area }

pub data Placed { block: Block, shape: Ratio, area: Area, sprites: List<Sprite> }

// Makes the block as large as `space` allows, standing in its bottom left corner. That leaves one
// gap, and not two.
pub fn place(block: Block, space: Area) -> Placed {
  layout = lay_out(block)
  fitted = space.fitted(layout.shape())
  area = Area { ..fitted, x: space.x, y: space.bottom() - fitted.height }
  unit = area.height / F64(layout.height)
  sprites = layout.tiles.map(tile => Sprite {
    picture: tile.picture,
    area: Area {
      x: area.x + F64(tile.left) * unit,
      y: area.y + F64(tile.top) * unit,
      width: F64(tile.width()) * unit,
      height: F64(tile.height()) * unit,
    },
  })

  Placed { block, shape: layout.shape(), area, sprites }
}

// The rectangle that some of the block's pictures cover.
pub fn Placed.area_of(self, group: [Picture]) -> Area {
  areas = @sprites.filter(sprite => group.has(sprite.picture)).map(sprite => sprite.area)
  var whole = areas.first() else panic("the group isn't in this block")
  for area in areas { whole = whole.union(area) }

  whole
}

pub fn Placed.shape_of(self, group: [Picture]) -> Ratio {
  lay_out(edits.only(@block, group) else panic("the group isn't in this block")).shape()
}
