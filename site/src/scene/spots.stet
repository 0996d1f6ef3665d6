// The dots that show where a carried piece can go, and which of them the player is aiming at.
import ../rules/board { Destination }
import ../rules/edges { Edge }
import ../rules/edits { Side }
import ../rules/pictures { Picture }
import ./crowding { Sliding, nearest_free }
import ./geometry { Area, Point }
import ./placed { Placed }
import ./scene { Scene }

pub data Spot {
  destination: Destination,
  at: Point,
  // What the piece would be docked against, or would replace.
  target: Area,
  is_on_floor: Bool = false,
  // A click within this distance of the dot is for the dot, whatever is drawn under it.
  reach: F64 = min_spacing / 2.0,
}

// How far a dot sits from its edge, so that it's plain which side of the edge it belongs to.
const offset = 12.0

// Dots that would be closer than this slide apart, along their edges.
const min_spacing = 11.0

// How far outside the frame a piece is still meant for it.
const frame_reach = 36.0

// How far outside the frame a dot may slide, and still be in that reach and on a phone's screen.
const max_overhang = 22.0

// How close a click has to be to a dot on the floor.
const floor_reach = 11.0

// `scene` has the held pictures on the floor, as one block.
pub fn spots_for(scene: Scene, held: [Picture]) -> List<Spot> {
  var spots = List<Spot>()
  if scene.hung is some(hung) {
    var wanted = if held.size == 1 { swaps(hung) } else { List<Spot>() }
    wanted.append(edges.all_edges(hung.block).map(edge => spot_on(hung, edge)))
    for spot in wanted { spots.push(clear_of(spots, spot, scene.frame)) }
  } else {
    spots.push(Spot { destination: :empty_frame, at: scene.frame.center(), target: scene.frame })
  }

  for placed in scene.floor {
    if placed.block.pictures().any(picture => held.has(picture)) { continue }
    spots.append(floor_spots(placed))
  }

  spots
}

fn swaps(hung: Placed) -> List<Spot> {
  hung.sprites.map(sprite => Spot {
    destination: :instead_of(sprite.picture),
    at: sprite.area.center(),
    target: sprite.area,
  })
}

fn spot_on(placed: Placed, edge: Edge) -> Spot {
  target = placed.area_of(edge.group)
  depth = if edge.side is :left | :right { target.width } else { target.height }
  inset = match edge.kind {
    :outside => -offset
    :seam => 0.0
    // A group's dot is nearer to the edge than the dots of the pictures in it.
    :flank => min(if edge.group.size == 1 { 2.4 * offset } else { offset }, depth / 4.0)
  }

  Spot {
    destination: :beside(edge.side, edge.group),
    at: midpoint(target, edge.side, inset),
    target,
  }
}

// On a thin block the dots move outward and reach less far, so that none takes another's clicks.
fn floor_spots(placed: Placed) -> List<Spot> {
  inset = min(2.0, (placed.area.shorter_side() - min_spacing) / 2.0)
  inner = placed.area.grown(-inset)
  closest = min(inner.shorter_side(), inner.width.hypot(inner.height) / 2.0)
  edges.outside_edges(placed.block).map(edge => Spot {
    destination: :beside(edge.side, edge.group),
    at: midpoint(inner, edge.side, 0.0),
    target: placed.area,
    is_on_floor: true,
    reach: min(floor_reach, closest / 2.0),
  })
}

pub fn midpoint(area: Area, side: Side, inset: F64) -> Point {
  center = area.center()
  match side {
    :left => Point { ..center, x: area.x + inset }
    :right => Point { ..center, x: area.right() - inset }
    :top => Point { ..center, y: area.y + inset }
    :bottom => Point { ..center, y: area.bottom() - inset }
  }
}

fn clear_of(others: [Spot], spot: Spot, frame: Area) -> Spot {
  is_upright = spot.destination is :beside(:left | :right, _)
  at = nearest_free(spot.at, Sliding { is_upright, step: 3.0, across_cost: 4 }, point => {
    frame.grown(max_overhang).contains(point)
      and others.all(other => other.at.distance(point) >= min_spacing)
  })

  Spot { ..spot, at }
}

// The nearest dot, anywhere in or near the frame, except that all of the gap means the dot in it. A
// block on the floor takes a piece that's dragged onto any part of it, but a click has to be on its
// dot, since a click on the block picks it up instead.
pub fn aimed_at(spots: [Spot], scene: Scene, point: Point, is_dragging: Bool) -> Spot? {
  in_reach = spots.filter(spot => match (spot.is_on_floor, is_dragging) {
    (false, _) => scene.frame.grown(frame_reach).contains(point)
    (true, true) => spot.target.grown(5.0).contains(point)
    (true, false) => spot.at.distance(point) <= spot.reach
  })

  nearest = try in_reach.min_by(spot => spot.at.distance(point))
  if scene.bare is some(bare)
      and bare.area.contains(point)
      and nearest.at.distance(point) > offset {
    return in_reach.first_where(spot => spot.destination == bare.filled_by)
  }

  nearest
}

// The next dot for an arrow key. One that's straight ahead is preferred to one that's nearer.
pub fn next_toward(spots: [Spot], from: Point, side: Side) -> Spot? {
  spots.filter(spot => progress(from, spot.at, side).0 > 1.0).min_by(spot => {
    (ahead, aside) = progress(from, spot.at, side)
    ahead + 2.0 * aside.abs()
  })
}

// How far `to` is ahead of `from`, and how far off to one side.
fn progress(from: Point, to: Point, side: Side) -> (F64, F64) {
  (dx, dy) = (to.x - from.x, to.y - from.y)
  match side {
    :left => (-dx, dy)
    :right => (dx, dy)
    :top => (-dy, dx)
    :bottom => (dy, dx)
  }
}
