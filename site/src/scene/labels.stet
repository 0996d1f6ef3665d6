// Where a picture's labels go: the one with its shape, and any badge, which is a crown or rings.
// They sit side by side in its bottom left corner, unless a handle would cover either there.
import ./geometry { Area, Point, around }
import ./handles { Handle }
import ./placed { Sprite }
import ./scene { Stage }
import ./sizes { badge_radius, label_height, outline_width }

// On a picture that's narrower or lower than this, the labels shrink so as not to hide it.
pub const labels_room = 35.0

// These sizes are before any shrinking. Every picture's shape is three characters long.
const label_width = sizes.label_width(3)
const badge_size = 2.0 * badge_radius
const badge_outline = outline_width / 2.0
const inset = 3.0

const usual_place = Point { x: inset + label_width / 2.0, y: -inset - label_height / 2.0 }

// A label that stands beside a handle leaves this much, or rounding could make the two overlap.
const sliver = 0.01

// The points are middles. They're measured from the picture's bottom left corner, and then scaled.
pub data LabelPlaces { scale: F64, shape: Point, badge: Point? }

// A picture and the handles that reach onto it, measured in the same way.
data Face { area: Area, is_wide: Bool, handles: List<Area> }

pub fn place_labels(
  sprite: Sprite,
  stage: Stage,
  handles: [Handle],
  has_badge: Bool,
) -> LabelPlaces {
  scale = min(stage.label_scale, sprite.area.shorter_side() / labels_room)
  on_it = handles.map(handle => handle.area()).filter(it => it.shared_with(sprite.area) > 0.0)
  face = Face {
    area: measured(sprite.area, sprite.area, scale),
    is_wide: sprite.picture.width > sprite.picture.height,
    handles: on_it.map(it => measured(it, sprite.area, scale)),
  }

  label = face.place_for_label()
  if not has_badge { return LabelPlaces { scale, shape: label, badge: none } }
  if face.label_leaving_room(label) is some(shape) {
    return LabelPlaces { scale, shape, badge: face.place_for_badge(shape) }
  }

  LabelPlaces { scale, shape: label, badge: face.nook(label) else face.place_for_badge(label) }
}

fn measured(area: Area, picture: Area, scale: F64) -> Area {
  Area {
    x: (area.x - picture.x) / scale,
    y: (area.y - picture.bottom()) / scale,
    width: area.width / scale,
    height: area.height / scale,
  }
}

fn Face.place_for_label(self) -> Point {
  if @label_hidden(usual_place) == 0.0 { return usual_place }
  far = Point { x: @area.right() - usual_place.x, y: @area.y - usual_place.y }
  var xs: List<F64> = [usual_place.x, far.x], ys: List<F64> = [usual_place.y, far.y]
  corner = @clearest(xs, ys)
  if @label_hidden(corner) == 0.0 { return corner }

  // A label that's clear anywhere can slide left and down until it meets an edge or a handle, so
  // only such places need be tried.
  for handle in @handles {
    (x, y) = (handle.right() + label_width / 2.0 + sliver, handle.y - label_height / 2.0 - sliver)
    if usual_place.x < x < far.x { xs.push(x) }
    if far.y < y < usual_place.y { ys.push(y) }
  }

  @clearest(xs, ys)
}

fn Face.clearest(self, xs: [F64], ys: [F64]) -> Point {
  places = ys.flat_map(y => xs.map(x => Point { x, y }))
  places.min_by(place => {
    badge = around(@badge_beside(place), badge_size, badge_size)
    (@label_hidden(place), @astray(badge).round())
  }) else panic("there are four corners")
}

fn Face.label_hidden(self, place: Point) -> F64 {
  @hidden(around(place, label_width, label_height))
}

// The nearest clear place for the label that leaves one for the badge too.
fn Face.label_leaving_room(self, from: Point) -> Point? {
  others = stops(around(from, label_width, label_height), @area.grown(-inset), @handles)
  ([from] + others).first_where(place => {
    @label_hidden(place) == 0.0 and @astray(badge_area(@place_for_badge(place))) == 0.0
  })
}

// Beside the label is best, then a little way off everything, and then wherever it's least astray.
fn Face.place_for_badge(self, label: Point) -> Point {
  beside = @badge_beside(label)
  label_area = around(label, label_width, label_height)
  obstacles = @handles + [label_area]
  var places: List<Point> = [beside]
  for margin in [inset, 0.0] {
    places.append(stops(badge_area(beside).grown(margin), @area, obstacles))
  }

  places.retain(place => badge_area(place).shared_with(label_area) == 0.0)
  places.min_by(place => @astray(badge_area(place))) else panic("there's a place beside the label")
}

// A badge is round, so it may fit between corners where its square doesn't. Only a small picture is
// that crowded, so it can be tried all over, half a unit at a time.
fn Face.nook(self, label: Point) -> Point? {
  radius = badge_size / 2.0
  room = @area.grown(-radius)
  obstacles = @handles + [around(label, label_width, label_height)]
  var place = Point { x: room.x, y: room.y }
  while place.y <= room.bottom() {
    if obstacles.all(it => it.distance(place) >= radius) { return place }
    place.x += 0.5
    if place.x > room.right() { place = Point { x: room.x, y: place.y + 0.5 } }
  }

  none
}

// Where something's middle comes to rest if it slides about in `room`, the nearest place first.
fn stops(moving: Area, room: Area, obstacles: [Area]) -> List<Point> {
  xs = stops_along(moving.width, room.x, room.right(), obstacles.map(it => (it.x, it.right())))
  ys = stops_along(moving.height, room.y, room.bottom(), obstacles.map(it => (it.y, it.bottom())))
  places = ys.flat_map(y => xs.map(x => Point { x, y }))
  places.sorted_by(place => place.distance(moving.center()))
}

fn stops_along(size: F64, from: F64, to: F64, obstacles: [(F64, F64)]) -> List<F64> {
  (low, high) = (from + size / 2.0, to - size / 2.0)
  var middles: List<F64> = [low, high]
  for (start, end) in obstacles {
    middles.extend([start - size / 2.0 - sliver, end + size / 2.0 + sliver])
  }

  middles.filter(middle => low <= middle <= high)
}

fn badge_area(place: Point) -> Area { around(place, badge_size, badge_size).grown(badge_outline) }

// How much of a badge would be under a handle or off the picture.
fn Face.astray(self, badge: Area) -> F64 {
  astray = @hidden(badge) + badge.width * badge.height - badge.shared_with(@area)

  // What's less than this is only a float's error.
  if astray < 1e-6 { 0.0 } else { astray }
}

fn Face.hidden(self, area: Area) -> F64 { @handles.map(handle => handle.shared_with(area)).sum() }

// It's along the picture's longer side from the label, toward the middle.
fn Face.badge_beside(self, place: Point) -> Point {
  (across, down) = if @is_wide { (29.0, 2.0) } else { (-3.0, 23.0) }
  (is_left, is_low) = (place.x <= @area.center().x + sliver, place.y >= @area.center().y)
  place.moved(if is_left { across } else { -across }, if is_low { -down } else { down })
}
