import ./notation { block_of, write }

const four: Selection = [:fox, :moon, :boat, :cat]

fn board_of(hung: Str, floor: [Str]) -> Board? {
  Board.of(four, notation.read(hung), floor.map(text => block_of(text)))
}

fn written(board: Board) -> Text {
  hung = board.hung.map(block => write(block)) else ""
  "[{hung}] {board.floor.map(block => write(block)).join(", ")}".trim()
}

fn after(hung: Str, floor: [Str], group: [Picture], destination: Destination) -> Text {
  var board = board_of(hung, floor) else panic("the test's board is wrong")
  board.carry(group, destination)
  written(board)
}

test "a group is made on the floor, and docked in the frame in one piece" {
  var board = Board(four)
  board.carry([:fox], :empty_frame)
  board.carry([:moon], :beside(:top, [:cat]))
  expect written(board) == "[fox] boat, moon / cat"
  board.carry([:moon, :cat], :beside(:left, [:fox]))
  expect written(board) == "[(moon / cat) | fox] boat"
}

test "a group moves within the frame, or down to the floor" {
  hung = "fox | (moon / boat) | cat"
  expect after(hung, [], [:moon, :boat], :beside(:top, [:cat])) == "[fox | (moon / boat / cat)]"
  expect after(hung, [], [:moon, :boat], :floor) == "[fox | cat] moon / boat"
}

test "a picture changes places with another, in the frame or from the floor" {
  expect after("fox | moon", ["boat", "cat"], [:fox], :instead_of(:moon))
    == "[moon | fox] boat, cat"
  expect after("fox | moon", ["boat", "cat"], [:boat], :instead_of(:fox))
    == "[boat | moon] fox, cat"
}

test "a move that makes no sense changes nothing" {
  destination: Destination =
    each(:empty_frame, :beside(:left, [:boat]), :beside(:left, [:owl]), :instead_of(:owl))
  expect after("fox | moon", ["boat", "cat"], [:boat], destination) == "[fox | moon] boat, cat"
}

test "a group is taken apart" {
  var board = board_of("fox | (moon / boat)", ["cat"]) else panic("the test's board is wrong")
  board.separate([:moon, :boat])
  expect written(board) == "[fox] cat, moon, boat"
}

test "a board with a picture missing, doubled or from another wall is refused" {
  expect board_of("fox | moon", ["boat / cat"]) is not none
  expect board_of("fox | moon", ["boat"]) is none
  expect board_of("fox | moon", ["boat", "cat", "fox"]) is none
  expect board_of("fox | moon", ["boat", "cat", "owl"]) is none
}
