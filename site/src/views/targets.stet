// The dots where a held piece can go, and the outline of what it would be docked against.
import ../rules/edits { Side }
import ../scene/geometry { Area, around }
import ../scene/spots { Spot, midpoint }
import ../state/activation
import ../state/hand
import ../state/hints
import ./box { Box }
import ./wording { describe }

const bar_thickness = 9.0

// A dot is crowded if another is nearer than this.
const elbow_room = 24.0

pub view Targets() {
  if hand.aim is some(aim) {
    <Box class="outline" area={aim.target}/>
    if aim.destination is :beside(side, _) {
      <Box class="bar" area={bar(aim.target, side)} rx="4"/>
    }
  }

  // The hint's dot comes last, so that it's drawn on top.
  for spot in hand.spots.sorted_by(it => it.destination == hints.destination)
      key describe(spot.destination) {
    <Dot spot={spot}/>
  }
}

pub fn bar(target: Area, side: Side) -> Area {
  center = midpoint(target, side, 0.0)
  match side {
    :left | :right => around(center, bar_thickness, target.height)
    :top | :bottom => around(center, target.width, bar_thickness)
  }
}

view Dot(spot: Spot) {
  <g
    class="dot"
    class.aimed={hand.aim == spot}
    class.hinted={spot.destination == hints.destination}
    class.crowded={hand.spots.any(it => it != spot and it.at.distance(spot.at) < elbow_room)}
    class.minor={spot.is_on_floor}
    class.major={spot.destination == :empty_frame}
    class.swap={spot.destination is :instead_of(_)}
    role="button"
    tabindex="0"
    aria-label={describe(spot.destination)}
    transform="translate({spot.at.x} {spot.at.y})"
    on.focus={hand.aim_at(spot)}
    on.keydown={activation.put(event)}
    on.click={
      event.stop_propagation()
      hand.aim_at(spot)
      hand.put()
    }
  >
    <circle r={spot.reach} fill="transparent"/>
    <g class="face">
      <circle r="8"/>
      if spot.destination is :instead_of(_) {
        <path d="M-4-2h8l-2-2M4 2h-8l2 2"/>
      } else {
        <path d="M-3.5 0h7M0-3.5v7"/>
      }
    </g>
  </g>
}
