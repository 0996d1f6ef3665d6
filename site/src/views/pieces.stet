// The things on the stage that can be picked up: pictures, and the clips that join them.
import ../rules/edges { Seam }
import ../rules/pictures { Picture }
import ../scene/geometry { Point }
import ../scene/placed { Placed, Sprite }
import ../scene/scene { Scene }
import ../scene/spots { midpoint }
import ../state/drag
import ../state/hand
import ./artwork { Artwork }
import ./box { Box }
import ./tag { Tag, tag_width }
import ./wording { names }

pub view Piece(sprite: Sprite) {
  picture = sprite.picture
  shape = picture.shape().text()
  corner = Point { x: sprite.area.x, y: sprite.area.bottom() }

  <g
    id="piece-{picture.name}"
    class="piece"
    class.carried={drag.carried_at is not none and hand.held.has(picture)}
    class.on-floor={hand.scene.on_floor(picture) is not none}
    role="button"
    tabindex="0"
    aria-label={picture.title}
    aria-pressed={hand.held.has(picture)}
    on.pointerdown={drag.begin(hand.group_of(picture), event)}
    on.click={choose(picture, event)}
    on.keydown={choose_by_key(hand.group_of(picture), event)}
  >
    <Artwork class="artwork" picture={picture} area={sprite.area}/>
    <Box class="focus-ring" area={sprite.area.grown(-3.0)}/>
    <Tag class="shape" text={shape} at={corner.moved(tag_width(shape) / 2.0 + 3.0, -12.0)}/>
  </g>
}

// A copy of what's being dragged, drawn over everything else. The pictures themselves follow it
// unseen, so that they can glide from there when it's dropped.
pub view Carried(scene: Scene) {
  <g class="copy" aria-hidden="true">
    for sprite in scene.sprites() if hand.held.has(sprite.picture) {
      <Artwork picture={sprite.picture} area={sprite.area}/>
    }
  </g>
}

// With something in hand, a click in the frame is left to the stage, which docks it there.
fn choose(picture: Picture, event: PointerEvent) {
  if hand.is_holding and hand.scene.on_floor(picture) is none { return }
  event.stop_propagation()
  if hand.held.has(picture) { hand.let_go() } else { hand.pick_up(hand.group_of(picture)) }
}

fn choose_by_key(group: [Picture], key: KeyEvent) {
  if hand.is_holding or not is_activation(key) { return }
  key.prevent_default()
  key.stop_propagation()
  hand.pick_up(group)
  hand.aim_at_gap()
}

pub fn is_activation(key: KeyEvent) -> Bool { key.key is "Enter" | " " and not key.repeat }

// A clip picks up both of the parts that it joins.
pub view Clip(seam: Seam, hung: Placed) {
  group = seam.pictures()
  shape = hung.shape_of(group)
  at = midpoint(hung.area_of(seam.before), seam.edge().side, 0.0)

  <g
    class="clip"
    role="button"
    tabindex="0"
    aria-label="Clip for {names(group)}"
    on.pointerdown={drag.begin(group, event)}
    on.click={
      event.stop_propagation()
      hand.pick_up(group)
    }
    on.keydown={choose_by_key(group, event)}
  >
    <Box class="reach" area={hung.area_of(group)}/>
    <Tag class="reach-shape" text={shape.text()} at={at.moved(0.0, -28.0)}/>
    <g
      class="brass"
      transform="translate({at.x} {at.y}) rotate({if seam.axis == :row { 0 } else { 90 }})"
    >
      <circle r="15"/>
      <rect x="-14" y="-7" width="28" height="14" rx="7"/>
      <path d="M-7 0h.1M7 0h.1"/>
    </g>
  </g>
}
