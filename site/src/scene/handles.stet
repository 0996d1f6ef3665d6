// Where the handles go: a brass clip for each seam, and a tag for each picture that's too small to
// hit. They're drawn over the pictures and take their clicks, so they leave some of each in reach.
import ../rules/block { Axis }
import ../rules/edges
import ../rules/pictures { Picture }
import ./crowding { Sliding, nearest_free }
import ./geometry { Area, Point, around }
import ./scene { Scene }
import ./sizes { clip_length, clip_thickness, outline_width, tag_height, tag_width }
import ./spots { midpoint }

// A click within this distance of a handle is for that handle.
pub const handle_reach = 14.0

// No handle comes into a square of this size at a picture's middle, or onto a smaller picture.
const fingertip = 24.0

// A picture that's narrower or lower than this gets a tag.
const smallest_untagged = 12.0

pub type HandleKind = clip(Axis) | tag(Picture)

// `anchor` is the middle of its seam or its picture. It's there too, unless it would be in the way.
pub data Handle { key group: List<Picture>, kind: HandleKind, anchor: Point, at: Point }

// What it hides, with its outline.
pub fn Handle.area(self) -> Area {
  (width, height) = match @kind {
    :clip(:row) => (clip_length, clip_thickness)
    :clip(:column) => (clip_thickness, clip_length)
    :tag(_) => (tag_width, tag_height)
  }

  around(@at, width + outline_width, height + outline_width)
}

pub fn handles_for(scene: Scene) -> List<Handle> {
  hung = scene.hung else return []
  var handles = List<Handle>()
  for seam in edges.seams(hung.block) {
    anchor = midpoint(hung.area_of(seam.before), seam.edge().side, 0.0)
    handles.push(Handle { group: seam.pictures(), kind: :clip(seam.axis), anchor, at: anchor })
  }

  for sprite in hung.sprites {
    if sprite.area.shorter_side() >= smallest_untagged { continue }
    (picture, anchor) = (sprite.picture, sprite.area.center())
    handles.push(Handle { group: [picture], kind: :tag(picture), anchor, at: anchor })
  }

  middles = hung.sprites.map(sprite => middle_of(sprite.area))
  for index in 0..handles.size {
    sliding = Sliding {
      is_upright: handles[index].kind != :clip(:column),
      step: 6.0,
      across_cost: 2,
    }

    handles[index].at = nearest_free(handles[index].anchor, sliding, point => {
      scene.frame.grown(handle_reach).contains(point)
        and middles.all(middle => middle.distance(point) > handle_reach)
        and handles[..index].all(other => other.at.distance(point) > 2.0 * handle_reach)
    })
  }

  handles
}

fn middle_of(picture: Area) -> Area {
  around(picture.center(), min(picture.width, fingertip), min(picture.height, fingertip))
}
