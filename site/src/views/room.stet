// What stays still on the stage: the floor, the lamp and the frame.
import ../rules/ratio { Ratio }
import ../scene/geometry { Area }
import ../scene/scene { BareWall, Stage }
import ../scene/spots { midpoint }
import ./box { Box }
import ./label { Label }

// The floor runs on past the stage's edges, to fill a window of any width.
const far = 4000.0

pub view Floor(stage: Stage) {
  <g aria-hidden="true">
    <rect class="baseboard" x={-far} y={stage.baseboard - 30.0} width={2.0 * far} height="30"/>
    <rect class="baseboard-top" x={-far} y={stage.baseboard - 30.0} width={2.0 * far} height="4"/>
    <rect class="boards" x={-far} y={stage.baseboard} width={2.0 * far} height="400"/>
    for depth in [0, 11, 28, 51, 81, 120] key depth {
      <rect class="joint" x={-far} y={stage.baseboard + F64(depth)} width={2.0 * far} height="1.5"/>
    }
  </g>
}

pub view Frame(area: Area, shape: Ratio, molding: F64) {
  outside = area.grown(molding)
  middle = area.center().x

  <g class="frame" role="img" aria-label="A frame of {shape.text()}">
    <defs>
      <linearGradient id="gilt" x1="0" y1="0" x2="1" y2="1">
        <stop offset="0" stop-color="#f3dc9a"/>
        <stop offset="0.3" stop-color="#c79a45"/>
        <stop offset="0.55" stop-color="#ebcd82"/>
        <stop offset="1" stop-color="#a9792f"/>
      </linearGradient>
      <radialGradient id="lamplight">
        <stop offset="0" stop-color="#ffe9b0" stop-opacity="0.75"/>
        <stop offset="1" stop-color="#ffe9b0" stop-opacity="0"/>
      </radialGradient>
    </defs>
    <ellipse
      class="lamplight"
      cx={middle}
      cy={area.center().y - molding}
      rx={outside.width * 0.95}
      ry={outside.height * 0.85}
    />
    <Box class="molding" area={outside}/>
    <Box class="groove" area={area.grown(molding * 0.8)}/>
    <Box
      class="beads"
      area={area.grown(molding * 0.5)}
      stroke-width={molding * 0.24}
      stroke-dasharray="0 {molding * 0.36}"
    />
    <Box class="lip" area={area.grown(molding * 0.14)}/>
    <Box class="backing" area={area}/>
    <g class="plate" transform="translate({middle} {outside.bottom() + 19.0})">
      <rect x="-34" y="-13" width="68" height="26" rx="4"/>
      <text>{shape.text()}</text>
    </g>
  </g>
}

pub view Invitation(frame: Area) {
  scale = min(1.0, frame.width / 400.0)

  <g class="invitation" transform="translate({frame.center().x} {frame.center().y}) scale({scale})">
    <text class="large" y="-18">"Fill this frame exactly."</text>
    <text y="22">"Drag a picture up from the floor."</text>
  </g>
}

// A band of light that crosses the finished wall once.
pub view Gleam(frame: Area) {
  <svg class="gleam" x={frame.x} y={frame.y} width={frame.width} height={frame.height}>
    <linearGradient id="gleam">
      <stop offset="0" stop-color="white" stop-opacity="0"/>
      <stop offset="0.5" stop-color="white" stop-opacity="0.55"/>
      <stop offset="1" stop-color="white" stop-opacity="0"/>
    </linearGradient>
    <rect width="40%" height="100%" fill="url(#gleam)"/>
  </svg>
}

// The bare part of the frame, with its own proportions, which are the best clue to what's missing.
// One that's too thin for that would pass for a fit, so it's told just above the frame.
pub view Gap(bare: BareWall, outside: Area) {
  <g class="gap">
    <defs>
      <pattern
        id="hatch"
        width="12"
        height="12"
        patternUnits="userSpaceOnUse"
        patternTransform="rotate(45)"
      >
        <rect width="4" height="12"/>
      </pattern>
    </defs>
    <Box area={bare.area} fill="url(#hatch)"/>
    if bare.area.shorter_side() > 16.0 {
      <text transform={label_position(bare.area)}>"gap {bare.shape.text()}"</text>
    } else {
      <Label
        class="near-miss"
        text="A hair too {if bare.filled_by is :beside(:top, _) { "wide" } else { "narrow" }}"
        at={midpoint(outside, :top, -16.0)}
      />
    }
  </g>
}

// In a thin gap the label runs along it, and keeps clear of the dot in its middle.
fn label_position(gap: Area) -> Text {
  center = gap.center()
  if gap.width < 120.0 {
    "translate({center.x} {gap.y + gap.height / 4.0}) rotate(-90)"
  } else if gap.height < 80.0 {
    "translate({gap.x + gap.width / 4.0} {center.y})"
  } else {
    "translate({center.x} {center.y})"
  }
}
