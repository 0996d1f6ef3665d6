// Blocks as text. In "fox | (moon / boat)" the fox is to the left of a column, in which the moon is
// above the boat.
import scan
import ./block { Axis, Block }
import ./pictures { Picture }

const letters = ascii_set("abcdefghijklmnopqrstuvwxyz")

table symbol(axis: Axis) -> Str {
  :row    => "|"
  :column => "/"
}

pub fn write(block: Block) -> Text {
  match block {
    :single(picture) => picture.name
    :pair(axis, _, _) => block.parts(axis).map(write_part).join(" {symbol(axis)} ")
  }
}

fn write_part(part: Block) -> Text {
  if part is :single(_) { write(part) } else { "({write(part)})" }
}

// Saved text may have been changed by hand, so this takes any text, and gives none if it's no
// block.
pub fn read(text: Str) -> Block? {
  var input = scan.new(text)
  block = read_block(edit input) catch _ { return none }
  input.expect_end() catch _ { return none }
  block
}

// For a block that's written in the source.
pub fn block_of(text: Str) -> Block { read(text) else panic("this isn't a block") }

fn read_block(edit input: scan.Scanner) -> Block {
  max_depth 64

  first = read_part(edit input)
  for axis in Axis.all {
    if input.eat_token(symbol(axis)) { return :pair(axis, first, read_block(edit input)) }
  }

  first
}

fn read_part(edit input: scan.Scanner) -> Block {
  if not input.eat_token("(") {
    return :single(Picture.from_name(input.eat_word(letters)) else fail input.error("no picture"))
  }

  block = read_block(edit input)
  if not input.eat_token(")") { fail input.error("no closing parenthesis") }

  block
}
