// Where a picture's labels go: the one with its shape, and any badge, which is a crown or rings.
// They sit side by side in its bottom left corner, unless a handle would cover either there.
import ./geometry { Area, Point, around }
import ./handles { Handle }
import ./placed { Sprite }
import ./scene { Stage }
import ./sizes { badge_radius, label_height, outline_width }
import ./stops { Slider, nearest_stops, sliver }

// Every picture's shape is three characters long.
const label_width = sizes.label_width(3)

// The space between a label and its picture's edges, and between a label and its badge.
const inset = 3.0

// On a picture that's narrower or lower than this, the labels shrink so as not to hide it.
pub const labels_room = label_width + 2.0 * inset

const usual_place = Point { x: inset + label_width / 2.0, y: -inset - label_height / 2.0 }

// The points are middles. They're measured from the picture's bottom left corner, and then scaled.
pub data LabelPlaces { scale: F64, shape: Point, badge: Point? }

// A picture and the handles that reach onto it, measured in the same way.
data Face { area: Area, is_wide: Bool, handles: List<Area> }

pub fn place_labels(
  sprite: Sprite,
  stage: Stage,
  handles: [Handle],
  has_badge: Bool,
) -> LabelPlaces {
  scale = min(stage.label_scale, sprite.area.shorter_side() / labels_room)
  face = Face(sprite, handles, scale)
  if not has_badge {
    return LabelPlaces { scale, shape: face.place_for_label(), badge: none }
  }

  (shape, badge) = face.places_for_both()
  LabelPlaces { scale, shape, badge }
}

fn Face.new(sprite: Sprite, handles: [Handle], scale: F64) -> Face {
  on_it = handles.map(handle => handle.area()).filter(it => it.shared_with(sprite.area) > 0.0)
  Face {
    area: measured(sprite.area, sprite.area, scale),
    is_wide: sprite.picture.width > sprite.picture.height,
    handles: on_it.map(it => measured(it, sprite.area, scale)),
  }
}

fn measured(area: Area, picture: Area, scale: F64) -> Area {
  Area {
    x: (area.x - picture.x) / scale,
    y: (area.y - picture.bottom()) / scale,
    width: area.width / scale,
    height: area.height / scale,
  }
}

// In order of preference: the usual corner, another corner, and wherever it's least hidden.
fn Face.place_for_label(self) -> Point {
  @if_clear(usual_place)
    else @if_clear(@clearest(@label_stops([])))
    else @clearest(@label_stops(@handles))
}

// The label's place and the badge's, in order of preference. The label comes first, so it gives up
// its own best place only if both are then clear.
fn Face.places_for_both(self) -> (Point, Point) {
  label = @place_for_label()
  @both_clear(label)
    else @both_clear_with_label_moved(label)
    else @nook(label).map(badge => (label, badge))
    else (label, @place_for_badge(label))
}

fn Face.if_clear(self, label: Point) -> Point? {
  if @hidden(label_area(label)) == 0.0 { label } else { none }
}

// A label slides toward its usual corner.
fn Face.label_stops(self, obstacles: [Area]) -> List<Point> {
  slider = Slider {
    width: label_width,
    height: label_height,
    corner: usual_place,
    opposite: Point { x: @area.right() - usual_place.x, y: @area.y - usual_place.y },
    heading: :left_and_down,
  }

  slider.stops(obstacles)
}

// Of two places where a label is equally hidden, the better has more room for a badge beside it.
// That's only roughly judged, so that a grazed outline doesn't send the label to a later place.
fn Face.clearest(self, labels: [Point]) -> Point {
  labels.min_by(label => {
    (@hidden(label_area(label)), @astray(badge_area(@badge_beside(label), outline: 0.0)).round())
  }) else panic("there are four corners")
}

fn Face.both_clear(self, label: Point) -> (Point, Point)? {
  badge = @place_for_badge(try @if_clear(label))
  if @astray(badge_area(badge)) == 0.0 { (label, badge) } else { none }
}

// The label moves no further than it has to.
fn Face.both_clear_with_label_moved(self, from: Point) -> (Point, Point)? {
  for label in nearest_stops(label_area(from), @area.grown(-inset), @handles) {
    if @both_clear(label) is some(places) { return places }
  }

  none
}

// In order of preference: beside the label, a little way off everything, right against something,
// and wherever it's least astray. It's never on the label.
fn Face.place_for_badge(self, label: Point) -> Point {
  beside = @badge_beside(label)
  taken = label_area(label)
  obstacles = @handles + [taken]
  var places: List<Point> = [beside]
  for margin in [inset, 0.0] {
    places.append(nearest_stops(badge_area(beside).grown(margin), @area, obstacles))
  }

  places.retain(place => badge_area(place).shared_with(taken) == 0.0)
  places.min_by(place => @astray(badge_area(place))) else panic("there's a place beside the label")
}

// A badge's disc may fit between corners where its square doesn't. Only a small picture is that
// crowded, so it can be tried all over, half a unit at a time.
fn Face.nook(self, label: Point) -> Point? {
  room = @area.grown(-badge_radius)
  obstacles = @handles + [label_area(label)]
  var place = Point { x: room.x, y: room.y }
  while place.y <= room.bottom() {
    if obstacles.all(it => it.distance(place) >= badge_radius) { return place }
    place.x += 0.5
    if place.x > room.right() { place = Point { x: room.x, y: place.y + 0.5 } }
  }

  none
}

// The steps from the middle of a label in its usual corner to the middle of its badge. On a wide
// picture the badge's outline is an inset to the right, and its disc stands level with the label.
// On any other its disc is an inset above, and its outline is flush with the label's left edge.
const outlined_radius = badge_radius + outline_width / 2.0
const step_along = (label_width / 2.0 + inset + outlined_radius, label_height / 2.0 - badge_radius)
const step_up = (outlined_radius - label_width / 2.0, -label_height / 2.0 - inset - badge_radius)

// It's along the picture's longer side from the label. In the picture's other quarters the step is
// mirrored, so that it's still toward the middle.
fn Face.badge_beside(self, label: Point) -> Point {
  (dx, dy) = if @is_wide { step_along } else { step_up }
  (is_left, is_low) = (label.x <= @area.center().x + sliver, label.y >= @area.center().y)
  label.moved(if is_left { dx } else { -dx }, if is_low { dy } else { -dy })
}

fn label_area(label: Point) -> Area { around(label, label_width, label_height) }

// Only rectangles can slide to a stop, so a badge is placed by the square round it.
fn badge_area(badge: Point, outline: F64 = outline_width) -> Area {
  around(badge, 2.0 * badge_radius, 2.0 * badge_radius).grown(outline / 2.0)
}

// How much of an area would be under a handle.
fn Face.hidden(self, area: Area) -> F64 { @handles.map(handle => handle.shared_with(area)).sum() }

// How much of a badge would be under a handle or off the picture.
fn Face.astray(self, badge: Area) -> F64 {
  astray = @hidden(badge) + badge.width * badge.height - badge.shared_with(@area)

  // What's less than this is only a float's error.
  if astray < 1e-6 { 0.0 } else { astray }
}
