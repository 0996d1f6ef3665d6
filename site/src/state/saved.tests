import ../rules/museum { exhibits }
import ../rules/notation { block_of, write }
import ../rules/samples { sample_board }

// This also fails if a field is added to SavedWall and `salvage_wall` leaves it out.
test "what's saved reads back" (walls: Map<Text, SavedWall>) {
  expect read_walls(json.encode(walls)) == walls
  expect salvage_walls(json.encode(walls)) == walls
}

const sound_wall = SavedWall { hung: "fox", floor: ["cat"], solution: "cat | fox" }

test "a damaged field costs only itself" (junk: json.Sample) {
  field = each("hung", "floor", "solution", "unknown")
  var entry = json.parse(json.encode(sound_wall)).tree()
  _ = entry.put(field, junk.tree())
  text = json.fill(`{"1": ?, "2": ?, "3": ?, "4": ?}`, sound_wall, entry, junk.tree(), sound_wall)
  walls = read_walls(text) else panic("it's an object")
  expect walls.get("1") == sound_wall and walls.get("4") == sound_wall
  damaged = walls.get("2") else panic("the wall was dropped")
  expect field == "hung" or damaged.hung == sound_wall.hung
  expect field == "floor" or damaged.floor == sound_wall.floor
  expect field == "solution" or damaged.solution == sound_wall.solution
}

test "a repeated name, a huge number, broken text or deep nesting costs no other wall" {
  junk: Text = each(
    `{"floor": [], "floor": ["cat"]}`,
    `{"hung": "fox", "hung": "cat"}`,
    `{}, "2": {}`,
    `{"hung": 99999999999999999999}`,
    `{"hung": "\ud800"}`,
    "[".repeat(5000) + "]".repeat(5000),
  )
  text = "\{\"2\": {junk}, \"1\": {json.encode(sound_wall)}}"
  expect read_walls(text)?.get("1") == sound_wall

  // Broken text alone is still sound JSON, but it could come beside other damage.
  expect salvage_walls(text)?.get("1") == sound_wall
}

test "an old save's count of hints is ignored, whatever it holds" (junk: json.Sample) {
  any_json = json.fill("?", junk.tree())
  count: Text = each("2", "99999999999999999999", `1, "hints": 2`, any_json)
  sound = json.encode(sound_wall)
  walls = read_walls("\{\"2\": \{\"hints\": {count}, {sound[1..]}, \"1\": {sound}}")
  expect walls?.get("1") == sound_wall and walls?.get("2") == sound_wall
}

fn written(board: Board) -> (Text?, List<Text>) {
  (board.hung.map(block => write(block)), board.floor.map(block => write(block)))
}

test "any board comes back as it was left, and the wall stays solved" (seed: u32) {
  for exhibit in exhibits {
    puzzle = exhibit.wall.puzzle
    solved = Board.of(puzzle.pictures, exhibit.wall.answer, []) else panic("it's the answer")
    board = sample_board(puzzle.pictures, seed)
    var saved = SavedWall {}
    saved.keep(solved, puzzle)
    saved.keep(board, puzzle)
    expect written(saved.board(puzzle)) == written(board)
    expect saved.solved_with(puzzle) is not none
  }
}

type WallIndex = Int where 0 <= it < 24

test "damage to one block leaves every other block as it was" (index: WallIndex, seed: u32) {
  junk = each("", "fax", "fox |", "moon | moon", "owl | pear | teapot | village")
  puzzle = exhibits[index].wall.puzzle
  var sound = SavedWall {}
  sound.keep(sample_board(puzzle.pictures, seed), puzzle)

  (hung, floor) = written(SavedWall { ..sound, hung: junk }.board(puzzle))
  expect hung is none and sound.floor.all(block => floor.has(block))
  for at in 0..sound.floor.size {
    var damaged = copy sound
    damaged.floor[at] = junk
    (kept, rest) = written(damaged.board(puzzle))
    expect (kept else "") == sound.hung
    expect sound.floor.all(block => block == sound.floor[at] or rest.has(block))
  }
}

test "a picture that's saved in several places stays in the first" {
  saved = SavedWall { hung: "fox | moon", floor: ["moon / lemons", "lemons", "lemons"] }
  (hung, floor) = written(saved.board(exhibits[2].wall.puzzle))
  expect hung == "fox | moon" and floor == ["lemons"]
}

test "a saved solution that fills the frame but misses a demand doesn't count" {
  puzzle = exhibits[18].wall.puzzle
  answer = "balloon | (peaks / (dunes | moon))"
  expect SavedWall { solution: answer }.solved_with(puzzle) == block_of(answer)
  expect SavedWall { solution: "balloon | (peaks / (moon | dunes))" }.solved_with(puzzle) is none
}
