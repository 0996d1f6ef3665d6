// What's kept of a wall between visits. Blocks are saved in their notation, and are checked
// against the wall when they're read, so saved text can't bend a rule.
import json { Json }
import ../rules/block { Block }
import ../rules/board { Board }
import ../rules/notation
import ../rules/pictures { Picture, occurrences }
import ../rules/puzzle { Puzzle }

pub data SavedWall {
  hung: Text = "",
  floor: List<Text> = [],
  // The latest arrangement that solved it, which outlasts starting over.
  solution: Text = "",
}

// An old save may have a count of hints.
SavedWall is Json { removed = ["hints"] }

// Every wall's progress, by the wall's key. Gives none only if the text isn't a JSON object, which
// the slot then sets aside.
pub fn read_walls(text: Str) -> Map<Text, SavedWall>? {
  json.try_decode<Map<Text, SavedWall>>(text) else salvage_walls(text)
}

// Reads a field at a time, so that a damaged field costs only itself.
fn salvage_walls(text: Str) -> Map<Text, SavedWall>? {
  options = json.Options { allow_duplicates: true, keep_deeper_raw: true }
  document = json.parse_with(text, options) catch _ { return none }
  var walls = Map<Text, SavedWall>()
  for entry in try document.root().as_object() { walls[entry.name] = salvage_wall(entry.value) }

  walls
}

fn salvage_wall(entry: json.Node) -> SavedWall {
  var floor = List<Text>()
  for block in entry.at("floor").as_list() else json.no_items {
    if block.as_text() is some(text) { floor.push(text) }
  }

  SavedWall {
    hung: entry.at("hung").as_text() else "",
    floor,
    solution: entry.at("solution").as_text() else "",
  }
}

// Every sound block is where it was left, and the pictures that are in none lie on the floor.
pub fn SavedWall.board(self, puzzle: Puzzle) -> Board {
  var spare = List<Picture>(), floor = List<Block>()
  spare.extend(puzzle.pictures)
  hung = build(@hung, edit spare)
  for text in @floor {
    if build(text, edit spare) is some(block) { floor.push(block) }
  }

  for picture in spare { floor.push(:single(picture)) }

  Board.of(puzzle.pictures, hung, floor) else panic("each picture is used once")
}

// Makes a block out of spare pictures. Gives none, and uses none up, unless they're enough for it.
fn build(text: Str, edit spare: List<Picture>) -> Block? {
  block = try notation.read(text)
  used = block.pictures()
  if Picture.all.any(it => occurrences(used, it) > occurrences(spare, it)) { return none }
  spare.retain(picture => not used.has(picture))
  block
}

pub fn SavedWall.keep(edit self, board: Board, puzzle: Puzzle) {
  // Only another solution replaces a solution.
  claim (board.hung is some(block) and puzzle.is_solved_by(block)) or @solution == old @solution
  claim if board.hung is some(block) and puzzle.is_solved_by(block) {
    @solution == notation.write(block)
  }

  @hung = board.hung.map(block => notation.write(block)) else ""
  @floor = board.floor.map(block => notation.write(block))
  if board.solves(puzzle) { @solution = @hung }
}

pub fn SavedWall.solved_with(self, puzzle: Puzzle) -> Block? {
  claim if result is some(block) { puzzle.is_solved_by(block) }
  claim if notation.read(@solution) is some(block) and puzzle.is_solved_by(block) {
    result == block
  }

  block = try notation.read(@solution)
  if puzzle.is_solved_by(block) { block } else { none }
}
