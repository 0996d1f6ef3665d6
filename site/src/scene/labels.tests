import ../rules/museum { exhibits }
import ../rules/pictures { Picture }
import ../rules/samples { sample_board }
import ./handles { handles_for }
import ./scene { Scene, narrow_stage, wide_stage }

expect Picture.all.all(picture => picture.shape().text().size == 3)

// Where something that's placed among a picture's labels is on the stage.
fn on_stage(sprite: Sprite, scale: F64, at: Point, width: F64, height: F64) -> Area {
  corner = Point { x: sprite.area.x, y: sprite.area.bottom() }
  around(corner.moved(at.x * scale, at.y * scale), width * scale, height * scale)
}

fn is_clear(label: Area, others: [Area]) -> Bool {
  others.all(other => {
    label.right() <= other.x
      or other.right() <= label.x
      or label.bottom() <= other.y
      or other.bottom() <= label.y
  })
}

// Tries a label of this size all over the picture, half a unit at a time.
fn has_room(picture: Area, label: Area, others: [Area]) -> Bool {
  var y = picture.y
  while y + label.height <= picture.bottom() {
    var x = picture.x
    while x + label.width <= picture.right() {
      if is_clear(Area { ..label, x, y }, others) { return true }
      x += 0.5
    }

    y += 0.5
  }

  false
}

fn expect_labels_readable(stage: Stage, scene: Scene) {
  handles = handles_for(scene)
  faces = handles.map(handle => handle.area())
  for sprite in scene.sprites() {
    places = place_labels(sprite, stage, handles)
    label = on_stage(sprite, places.scale, places.shape, 29.0, 18.0)
    inside = sprite.area.grown(-3.0 * places.scale)
    expect inside.grown(0.001).contains(Point { x: label.x, y: label.y })
    expect inside.grown(0.001).contains(Point { x: label.right(), y: label.bottom() })
    expect is_clear(on_stage(sprite, places.scale, places.badge, 22.0, 22.0), [label])
    if not is_clear(label, faces) {
      expect not has_room(inside, label, faces.map(face => face.grown(0.02)))
    }

    // Labels that were in the clear are where they've always been.
    usual = Point { x: 17.5, y: -12.0 }
    if is_clear(on_stage(sprite, places.scale, usual, 29.0, 18.0).grown(0.001), faces) {
      is_wide = sprite.picture.width > sprite.picture.height
      expect places.shape == usual
      expect places.badge
        == if is_wide { Point { x: 46.5, y: -14.0 } } else { Point { x: 14.5, y: -35.0 } }
    }
  }
}

test "a label is on its picture, and clear of every handle if it has room anywhere" (seed: u32) {
  stage = each(wide_stage, narrow_stage)
  for exhibit in exhibits {
    puzzle = exhibit.wall.puzzle
    expect_labels_readable(stage, Scene(stage, puzzle.frame, sample_board(puzzle.pictures, seed)))
  }
}

test "with every corner covered, a label finds the room between two handles" {
  sprite = Sprite { picture: :whale, area: Area { x: 0.0, y: 0.0, width: 80.0, height: 40.0 } }
  handles = [0.0, 80.0].map(x => {
    at = Point { x, y: 20.0 }
    Handle { group: [], kind: :clip(:row), anchor: at, at }
  })

  place = place_labels(sprite, wide_stage, handles).shape
  expect (place.x - 29.0).abs() < 0.1 and place.y == -12.0
}
