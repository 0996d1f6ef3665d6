import ../scene/geometry { Point }
import ../scene/handles { Handle, handle_reach }
import ../scene/placed { Placed }
import ../state/activation
import ../state/drag
import ../state/hand
import ./box { Box }
import ./tag { Tag }
import ./wording { describe_hung, names }

// A brass clip picks up both of the parts that it joins, and a tag picks up its own small picture.
// One that had to move aside hangs by a cord.
pub view HandleView(handle: Handle, hung: Placed) {
  (group, at) = (handle.group, handle.at)
  shape = hung.shape_of(group)

  <g class="fitting">
    <Box class="reach" area={hung.area_of(group)}/>
    <Tag class="reach-shape" text={shape.text()} at={at.moved(0.0, -28.0)}/>
    if at != handle.anchor {
      <line class="cord" x1={handle.anchor.x} y1={handle.anchor.y} x2={at.x} y2={at.y}/>
    }
    <g
      class="handle"
      role="button"
      tabindex="0"
      aria-label="{if handle.kind is :clip(_) { "Clip" } else { "Tag" }} for {names(group)}"
      aria-description={describe_hung(shape)}
      transform="translate({at.x} {at.y})"
      on.pointerdown={drag.begin(group, event)}
      on.click={
        event.stop_propagation()
        hand.pick_up(group)
      }
      on.keydown={activation.pick_up(group, event)}
    >
      <circle r={handle_reach}/>
      match handle.kind {
        :clip(axis) => <g class="clip" transform="rotate({if axis == :row { 0 } else { 90 }})">
          <rect x="-14" y="-7" width="28" height="14" rx="7"/>
          <path d="M-7 0h.1M7 0h.1"/>
        </g>
        :tag(picture) => <Tag text={picture.shape().text()} at={Point { x: 0.0, y: 0.0 }}/>
      }
    </g>
  </g>
}
