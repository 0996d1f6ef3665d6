import ../scene/geometry { around, origin }
import ../scene/handles { Handle, handle_reach }
import ../scene/marks { moved_by }
import ../scene/placed { Placed }
import ../scene/sizes { clip_length, clip_thickness, outline_width }
import ../state/activation
import ../state/drag
import ../state/hand
import ../state/hints
import ./box { Box }
import ./label { Label }
import ./picture_tag { PictureTag }
import ./wording { describe_hung, names }

const clip = around(origin, clip_length, clip_thickness)

// A handle that had to move aside hangs by a cord.
pub view Cord(handle: Handle) {
  (from, to) = (handle.anchor, handle.at)

  if from != to {
    <line class="cord" x1={from.x} y1={from.y} x2={to.x} y2={to.y}/>
  }
}

// A brass clip picks up both of the parts that it joins, and a tag picks up its own small picture.
pub view HandleView(handle: Handle, hung: Placed) {
  (group, at) = (handle.group, handle.at)
  shape = hung.shape_of(group)

  <g class="fitting">
    <Box class="reach" area={hung.area_of(group)}/>
    <Label class="reach-shape" text={shape.text()} at={at.moved(0.0, -28.0)}/>
    <g
      class="handle"
      role="button"
      tabindex="0"
      aria-label="{if handle.kind is :clip(_) { "Clip" } else { "Tag" }} for {names(group)}"
      aria-description={describe_hung(shape)}
      transform="translate({at.x} {at.y})"
      on.pointerdown={drag.begin(group, event)}
      on.click={
        event.stop_propagation()
        hand.pick_up(group)
      }
      on.keydown={activation.pick_up(group, event)}
    >
      <circle r={handle_reach}/>
      match handle.kind {
        :clip(axis) => <g class="clip" transform="rotate({if axis == :row { 0 } else { 90 }})">
          <Box class="brass" area={clip} rx={clip_thickness / 2.0} stroke-width={outline_width}/>
          <path d="M-7 0h.1M7 0h.1"/>
        </g>
        :tag(picture) => <PictureTag
          picture={picture}
          is_marked={hints.step is some(step) and moved_by(step).has(picture)}
        />
      }
    </g>
  </g>
}
