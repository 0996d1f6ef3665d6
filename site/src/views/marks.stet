// Marks the pictures and the place of a hint's step. The hint's own words say the same.
import ../rules/hint { Step }
import ../scene/marks { moved_by, place_of }
import ../scene/scene { Scene }
import ../state/screen
import ./box { Box }
import ./targets { bar }

pub view Marks(step: Step, scene: Scene) {
  <g class="marks" aria-hidden="true">
    if place_of(step, screen.stage, scene) is some(place) {
      <Box class="marked-place" area={place.area}/>
      if place.side is some(side) {
        <Box class="marked-side" area={bar(place.area, side)} rx="4"/>
      }
    }
    for sprite in scene.sprites() if moved_by(step).has(sprite.picture) {
      <Box class="marked-picture" area={sprite.area}/>
    }
  </g>
}
