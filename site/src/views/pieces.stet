// The pictures on the stage, and how they're picked up.
import ../rules/pictures { Picture }
import ../scene/labels { labels_room, place_labels }
import ../scene/placed { Sprite }
import ../scene/scene { Scene }
import ../state/activation
import ../state/drag
import ../state/game
import ../state/hand
import ../state/screen
import ./artwork { Artwork }
import ./badge { Badge }
import ./box { Box }
import ./label { Label }
import ./wording { describe_picture }

pub view Piece(sprite: Sprite) {
  picture = sprite.picture

  <g
    id="piece-{picture.name}"
    class="piece"
    class.carried={drag.carried_at is not none and hand.held.has(picture)}
    class.on-floor={hand.scene.on_floor(picture) is not none}
    role="button"
    tabindex="0"
    aria-label={picture.title}
    aria-description={describe_picture(picture, hand.scene)}
    aria-pressed={hand.held.has(picture)}
    on.pointerdown={drag.begin(hand.group_of(picture), event)}
    on.click={choose(picture, event)}
    on.keydown={activation.pick_up(hand.group_of(picture), event)}
  >
    <Artwork class="artwork" picture={picture} area={sprite.area}/>
    <Box class="focus-ring" area={sprite.area.grown(-min(3.0, sprite.area.shorter_side() / 4.0))}/>
    <Labels sprite={sprite}/>
  </g>
}

view Labels(sprite: Sprite) {
  picture = sprite.picture
  demands = game.wall.puzzle.demands.filter(demand => demand.pictures().has(picture))
  places = place_labels(sprite, screen.stage, hand.handles, has_badge: not demands.is_empty())
  is_under_dots = hand.is_holding
    and hand.scene.on_floor(picture) is none
    and sprite.area.shorter_side() < labels_room

  <g class="labels" style.transform="translate({sprite.area.x}px, {sprite.area.bottom()}px)">
    <g class.under-dots={is_under_dots} style.scale={places.scale}>
      <Label class="shape" text={picture.shape().text()} at={places.shape}/>
      if places.badge is some(at) {
        for demand in demands key demand { <Badge demand={demand} at={at}/> }
      }
    </g>
  </g>
}

// A copy of what's being dragged, drawn over everything else. The pictures themselves follow it
// unseen, so that they can glide from there when it's dropped.
pub view Carried(scene: Scene) {
  <g class="copy" aria-hidden="true">
    for sprite in scene.sprites() if hand.held.has(sprite.picture) {
      <Artwork picture={sprite.picture} area={sprite.area}/>
    }
  </g>
}

// With something in hand, a click in the frame is left to the stage, which docks it there.
fn choose(picture: Picture, event: PointerEvent) {
  if hand.is_holding and hand.scene.on_floor(picture) is none { return }
  event.stop_propagation()
  if hand.held.has(picture) { hand.let_go() } else { hand.pick_up(hand.group_of(picture)) }
}
