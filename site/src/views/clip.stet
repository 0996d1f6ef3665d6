import ../rules/edges { Seam }
import ../scene/placed { Placed }
import ../scene/spots { midpoint }
import ../state/activation
import ../state/drag
import ../state/hand
import ./box { Box }
import ./tag { Tag }
import ./wording { names }

// A brass clip on a seam, which picks up both of the parts that it joins.
pub view Clip(seam: Seam, hung: Placed) {
  group = seam.pictures()
  at = midpoint(hung.area_of(seam.before), seam.edge().side, 0.0)

  <g class="seam">
    <Box class="reach" area={hung.area_of(group)}/>
    <Tag class="reach-shape" text={hung.shape_of(group).text()} at={at.moved(0.0, -28.0)}/>
    <g
      class="clip"
      role="button"
      tabindex="0"
      aria-label="Clip for {names(group)}"
      transform="translate({at.x} {at.y}) rotate({if seam.axis == :row { 0 } else { 90 }})"
      on.pointerdown={drag.begin(group, event)}
      on.click={
        event.stop_propagation()
        hand.pick_up(group)
      }
      on.keydown={activation.pick_up(group, event)}
    >
      <circle r="14"/>
      <rect x="-14" y="-7" width="28" height="14" rx="7"/>
      <path d="M-7 0h.1M7 0h.1"/>
    </g>
  </g>
}
