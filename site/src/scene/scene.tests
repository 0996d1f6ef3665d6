import ../rules/notation { block_of }
import ../rules/pictures { Selection }
import ../rules/samples { sample_block }

fn hanging(block: Block) -> Board {
  pictures = Selection.of(block.pictures()) else panic("a picture is repeated")
  Board.of(pictures, block, []) else panic("the block has all the pictures")
}

test "a block that's too narrow leaves its gap on the right" {
  scene = Scene(wide_stage, Ratio(2, 1), hanging(block_of("fox | (moon / lemons)")))
  expect scene.frame == Area { x: 60.0, y: 74.0, width: 800.0, height: 400.0 }
  expect scene.sprites().map(sprite => sprite.area) == [
    Area { x: 60.0, y: 74.0, width: 400.0, height: 400.0 },
    Area { x: 460.0, y: 74.0, width: 200.0, height: 200.0 },
    Area { x: 460.0, y: 274.0, width: 200.0, height: 200.0 },
  ]
  gap = Area { x: 660.0, y: 74.0, width: 200.0, height: 400.0 }
  expect scene.bare == BareWall {
    area: gap,
    shape: Ratio(1, 2),
    filled_by: :beside(:right, [:fox, :moon, :lemons]),
  }
}

test "a block that's too wide leaves its gap above" {
  scene = Scene(wide_stage, Ratio(1, 1), hanging(block_of("whale | dunes")))
  gap = Area { x: 260.0, y: 74.0, width: 400.0, height: 300.0 }
  expect scene.bare
    == BareWall { area: gap, shape: Ratio(4, 3), filled_by: :beside(:top, [:whale, :dunes]) }
}

test "pictures keep their shapes, stay on the stage and don't overlap" (seed: u32, down: u8) {
  stage = each(wide_stage, narrow_stage)
  var board = hanging(sample_block(seed))
  for index, picture in copy board.pictures {
    if (down >> index) & 1 == 1 { board.carry([picture], :floor) }
  }

  whole = Area { x: 0.0, y: 0.0, width: stage.width, height: stage.height }
  sprites = Scene(stage, Ratio(4, 3), board).sprites()
  expect sprites.size == board.pictures.size
  for index, sprite in sprites {
    area = sprite.area
    expect (area.width / area.height - sprite.picture.shape().to_float()).abs() < 1e-9
    expect whole.union(area) == whole
    expect sprites[..index].all(other => not overlap(area.grown(-1e-6), other.area))
  }
}

fn overlap(a: Area, b: Area) -> Bool {
  a.x < b.right() and b.x < a.right() and a.y < b.bottom() and b.y < a.bottom()
}
