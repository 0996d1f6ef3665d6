import ../rules/layout { lay_out }
import ../rules/puzzle { Demand, is_met }
import ../scene/geometry { Point }
import ../scene/sizes { badge_radius, outline_width }
import ../state/hand

// Marks a picture that a demand is about, and turns green while the demand is met.
pub view Badge(demand: Demand, at: Point) {
  <g
    class="demand"
    class.met={hand.shown.hung is some(block) and is_met(demand, lay_out(block))}
    style.transform="translate({at.x}px, {at.y}px)"
  >
    <circle class="disc" r={badge_radius} stroke-width={outline_width}/>
    match demand {
      :largest(_) => <path class="crown" d="M-6 5l-1-9l4 3l3-5l3 5l4-3l-1 9z"/>
      :touching(_, _) => <g class="rings"><circle cx="-3" r="4"/><circle cx="3" r="4"/></g>
    }
  </g>
}
