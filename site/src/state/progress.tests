import json
import ../rules/museum { exhibits }

fn opened_with(text: Text) -> Progress {
  Progress(text, read_walls(text) else panic("the test's save is damaged"))
}

// The Fox is hung on the first wall, and that isn't saved yet.
fn with_a_move_waiting(text: Text) -> Progress {
  puzzle = exhibits[0].wall.puzzle
  var progress = opened_with(text)
  progress.keep("1", SavedWall { hung: "fox" }.board(puzzle), puzzle)
  progress
}

test "a text is new only once, and a tab's own save never is" {
  var progress = with_a_move_waiting(`{}`)
  expect not progress.take_in(`{}`)
  text: Text? = each(`{"2": {"hung": "whale"}}`, `{"2": {"hu`, none)
  expect progress.take_in(text) and not progress.take_in(text)
  own = json.encode(progress.walls)
  progress.mark_saved(own)
  expect not progress.take_in(own)
}

test "after a text that can't be read, the next is compared with the last that could" {
  var progress = with_a_move_waiting(`{"1": {"hung": "cat"}}`)
  expect progress.take_in(`{"1": {"hu`)
  expect progress.take_in(`{"1": {"hung": "cat"}, "2": {"hung": "whale"}}`)
  expect progress.walls.get("1")?.hung == "fox" and progress.walls.get("2")?.hung == "whale"
}

test "a move that's waiting gives way to another move, but not to another spelling" {
  (theirs, hung) = each((`{"1": {"hung": "cat"}}`, "cat"), (`{"1": {"floor": ["fox"]}}`, "fox"))
  var progress = with_a_move_waiting(`{}`)
  expect progress.take_in(theirs) and progress.walls.get("1")?.hung == hung
}
