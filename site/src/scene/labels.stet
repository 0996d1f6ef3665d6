// Where a picture's labels go: the one with its shape, and beside that any crown or rings. They sit
// in its bottom left corner, unless a handle would cover the shape there.
import ./geometry { Area, Point, around }
import ./handles { Handle }
import ./placed { Sprite }
import ./scene { Stage }

// On a picture that's narrower or lower than this, the labels shrink so as not to hide it.
pub const labels_room = 35.0

// These sizes are before any shrinking. Every picture's shape is three characters long.
const label_width = 29.0
const label_height = 18.0
const badge_size = 22.0
const inset = 3.0

const usual_place = Point { x: inset + label_width / 2.0, y: -inset - label_height / 2.0 }

// A label that stands beside a handle leaves this much, or rounding could make the two overlap.
const sliver = 0.01

// The points are middles. They're measured from the picture's bottom left corner, and then scaled.
pub data LabelPlaces { scale: F64, shape: Point, badge: Point }

// A picture and the handles that reach onto it, measured in the same way.
data Face { area: Area, is_wide: Bool, handles: List<Area> }

pub fn place_labels(sprite: Sprite, stage: Stage, handles: [Handle]) -> LabelPlaces {
  scale = min(stage.label_scale, sprite.area.shorter_side() / labels_room)
  on_it = handles.map(handle => handle.area()).filter(it => it.shared_with(sprite.area) > 0.0)
  face = Face {
    area: measured(sprite.area, sprite.area, scale),
    is_wide: sprite.picture.width > sprite.picture.height,
    handles: on_it.map(it => measured(it, sprite.area, scale)),
  }

  shape = face.place_for_label()
  LabelPlaces { scale, shape, badge: face.badge_beside(shape) }
}

fn measured(area: Area, picture: Area, scale: F64) -> Area {
  Area {
    x: (area.x - picture.x) / scale,
    y: (area.y - picture.bottom()) / scale,
    width: area.width / scale,
    height: area.height / scale,
  }
}

fn Face.place_for_label(self) -> Point {
  if @label_hidden(usual_place) == 0.0 { return usual_place }
  far = Point { x: @area.right() - usual_place.x, y: @area.y - usual_place.y }
  var xs: List<F64> = [usual_place.x, far.x], ys: List<F64> = [usual_place.y, far.y]
  corner = @clearest(xs, ys)
  if @label_hidden(corner) == 0.0 { return corner }

  // A label that's clear anywhere can slide left and down until it meets an edge or a handle, so
  // only such places need be tried.
  for handle in @handles {
    (x, y) = (handle.right() + label_width / 2.0 + sliver, handle.y - label_height / 2.0 - sliver)
    if usual_place.x < x < far.x { xs.push(x) }
    if far.y < y < usual_place.y { ys.push(y) }
  }

  @clearest(xs, ys)
}

fn Face.clearest(self, xs: [F64], ys: [F64]) -> Point {
  places = ys.flat_map(y => xs.map(x => Point { x, y }))
  places.min_by(place => (@label_hidden(place), @badge_astray(place)))
    else panic("there are four corners")
}

fn Face.label_hidden(self, place: Point) -> F64 {
  @hidden(around(place, label_width, label_height))
}

// How much of a badge would be under a handle or off the picture, to the nearest square unit.
fn Face.badge_astray(self, place: Point) -> F64 {
  badge = around(@badge_beside(place), badge_size, badge_size)
  (@hidden(badge) + badge_size * badge_size - badge.shared_with(@area)).round()
}

fn Face.hidden(self, area: Area) -> F64 { @handles.map(handle => handle.shared_with(area)).sum() }

// It's along the picture's longer side from the label, toward the middle.
fn Face.badge_beside(self, place: Point) -> Point {
  (across, down) = if @is_wide { (29.0, 2.0) } else { (-3.0, 23.0) }
  (is_left, is_low) = (place.x <= @area.center().x + sliver, place.y >= @area.center().y)
  place.moved(if is_left { across } else { -across }, if is_low { -down } else { down })
}
