import ../rules/museum { exhibits }
import ../rules/pictures { Picture }
import ../rules/samples { sample_board }
import ./handles { handles_for }
import ./scene { Scene, narrow_stage, wide_stage }

expect Picture.all.all(picture => picture.shape().text().size == 3)

// Where something that's placed among a picture's labels is on the stage.
fn on_stage(sprite: Sprite, scale: F64, at: Point, width: F64, height: F64) -> Area {
  corner = Point { x: sprite.area.x, y: sprite.area.bottom() }
  around(corner.moved(at.x * scale, at.y * scale), width * scale, height * scale)
}

fn is_clear(label: Area, others: [Area]) -> Bool {
  others.all(other => {
    label.right() <= other.x
      or other.right() <= label.x
      or label.bottom() <= other.y
      or other.bottom() <= label.y
  })
}

fn is_on(picture: Area, label: Area) -> Bool {
  picture.grown(0.001).contains(Point { x: label.x, y: label.y })
    and picture.grown(0.001).contains(Point { x: label.right(), y: label.bottom() })
}

// Tries a label of this size all over the picture, half a unit at a time. Gives the rectangle round
// the places where it's clear, if there are any.
fn room_for(picture: Area, label: Area, others: [Area]) -> Area? {
  var y = picture.y, room: Area? = none
  while y + label.height <= picture.bottom() {
    var x = picture.x
    while x + label.width <= picture.right() {
      tried = Area { ..label, x, y }
      if is_clear(tried, others) { room = (room else tried).union(tried) }
      x += 0.5
    }

    y += 0.5
  }

  room
}

// Whether the two can be apart, when each goes as far as it can in the opposite direction.
fn has_room_for_both(
  picture: Area,
  inside: Area,
  label: Area,
  badge: Area,
  others: [Area],
) -> Bool {
  labels = room_for(inside, label, others) else return false
  badges = room_for(picture, badge, others) else return false
  across = max(labels.right() - badges.x, badges.right() - labels.x)
  down = max(labels.bottom() - badges.y, badges.bottom() - labels.y)
  across > label.width + badge.width + 0.1 or down > label.height + badge.height + 0.1
}

fn has_room_for_disc(picture: Area, radius: F64, others: [Area]) -> Bool {
  room = picture.grown(-radius)
  for down in 0..=40 {
    for across in 0..=40 {
      at = Point {
        x: room.x + room.width * F64(across) / 40.0,
        y: room.y + room.height * F64(down) / 40.0,
      }

      if room.contains(at) and others.all(other => other.distance(at) >= radius) { return true }
    }
  }

  false
}

fn expect_labels_readable(stage: Stage, scene: Scene) {
  handles = handles_for(scene)
  faces = handles.map(handle => handle.area())
  for sprite in scene.sprites() {
    places = place_labels(sprite, stage, handles, has_badge: false)
    label = on_stage(sprite, places.scale, places.shape, 29.0, 18.0)
    inside = sprite.area.grown(-3.0 * places.scale)
    expect is_on(inside, label)
    if not is_clear(label, faces) {
      expect room_for(inside, label, faces.map(face => face.grown(0.02))) is none
    }

    // Labels that were in the clear are where they've always been.
    usual = Point { x: 17.5, y: -12.0 }
    if is_clear(on_stage(sprite, places.scale, usual, 29.0, 18.0).grown(0.001), faces) {
      expect places.shape == usual
    }
  }
}

test "a label is on its picture, and clear of every handle if it has room anywhere" (seed: u32) {
  stage = each(wide_stage, narrow_stage)
  for exhibit in exhibits {
    puzzle = exhibit.wall.puzzle
    expect_labels_readable(stage, Scene(stage, puzzle.frame, sample_board(puzzle.pictures, seed)))
  }
}

// A surprise may give any picture a crown or rings, so each is tried with one. It's 23 units
// across, with its outline.
fn expect_badges_in_sight(stage: Stage, scene: Scene) {
  handles = handles_for(scene)
  faces = handles.map(handle => handle.area())
  for sprite in scene.sprites() {
    places = place_labels(sprite, stage, handles, has_badge: true)
    label = on_stage(sprite, places.scale, places.shape, 29.0, 18.0)
    badge = on_stage(sprite, places.scale, places.badge else panic("it has one"), 23.0, 23.0)
    inside = sprite.area.grown(-3.0 * places.scale)
    roomy = faces.map(face => face.grown(0.02))
    radius = 11.0 * places.scale - 0.001
    expect label.distance(badge.center()) >= radius
    if not (is_on(sprite.area, badge) and is_clear(badge, faces)) {
      expect not has_room_for_both(sprite.area.grown(-0.02), inside, label, badge, roomy)
      if faces.any(face => face.distance(badge.center()) < radius) {
        expect not has_room_for_disc(sprite.area, radius + 0.6, faces + [label])
      }
    }

    // Where both were in the clear, they're where they've always been.
    usual = Point { x: 17.5, y: -12.0 }
    is_wide = sprite.picture.width > sprite.picture.height
    beside = if is_wide { Point { x: 46.5, y: -14.0 } } else { Point { x: 14.5, y: -35.0 } }
    pair = [
      on_stage(sprite, places.scale, usual, 29.0, 18.0),
      on_stage(sprite, places.scale, beside, 23.0, 23.0),
    ]
    if pair.all(it => is_on(sprite.area, it.grown(0.002)) and is_clear(it, roomy)) {
      expect places.shape == usual and places.badge == beside
    }

    // The label comes first.
    expect is_on(inside, label)
      and (is_clear(label, faces) or room_for(inside, label, roomy) is none)
  }
}

test "a crown or rings are wholly in sight if the picture has room for them too" (seed: u32) {
  stage = each(wide_stage, narrow_stage)
  for exhibit in exhibits {
    puzzle = exhibit.wall.puzzle
    expect_badges_in_sight(stage, Scene(stage, puzzle.frame, sample_board(puzzle.pictures, seed)))
  }
}

test "with every corner covered, a label finds the room between two handles" {
  sprite = Sprite { picture: :whale, area: Area { x: 0.0, y: 0.0, width: 80.0, height: 40.0 } }
  handles = [0.0, 80.0].map(x => {
    at = Point { x, y: 20.0 }
    Handle { group: [], kind: :clip(:row), anchor: at, at }
  })

  place = place_labels(sprite, wide_stage, handles, has_badge: false).shape
  expect (place.x - 29.0).abs() < 0.1 and place.y == -12.0
}
