// Reads the pixels of a PNG, as far as a browser's own files need: eight bits to a channel, in RGB
// or RGBA, and not interlaced. See RFC 2083, and RFC 1951 for the compression.
import crc

pub data Bitmap { width: Int, height: Int, channels: Int, bytes: List<u8> }

// As 0xRRGGBB.
pub fn Bitmap.color(self, x: Int, y: Int) -> Int {
  at = (y * @width + x) * @channels
  Int(@bytes[at]) * 0x10000 + Int(@bytes[at + 1]) * 0x100 + Int(@bytes[at + 2])
}

pub fn Bitmap.is_opaque(self) -> Bool {
  if @channels == 3 { return true }
  for at in 3..@bytes.size by 4 {
    if @bytes[at] != 255 { return false }
  }

  true
}

pub data Chunk { kind: Text, body: List<u8> }

pub fn chunks_of(file: [u8]) -> List<Chunk> {
  var chunks = List<Chunk>(), at = 8
  while at < file.size {
    end = at + 8 + number_at(file, at)
    expect file.be32(end) == crc.crc32(0, file[at + 4..end])
    chunks.push(Chunk { kind: file[at + 4..at + 8].utf8_lossy(), body: file[at + 8..end] })
    at = end + 4
  }

  expect chunks.first()?.kind == "IHDR" and chunks.last()?.kind == "IEND"
  chunks
}

// How wide and high it prints, to a hundredth of an inch. A resolution only counts before the
// pixels.
pub fn print_size(file: [u8]) -> Text {
  chunks = chunks_of(file)
  expect chunks.count(chunk => chunk.kind == "pHYs") == 1
  found = chunks.first_where(chunk => chunk.kind is "pHYs" | "IDAT") else panic("there's one")
  expect found.kind == "pHYs" and found.body.size == 9 and found.body[8] == 1
  inches = [0, 4].map(at => F64(number_at(file, 16 + at)) / F64(number_at(found.body, at)) / 0.0254)
  "{inches[0].to_fixed(2)} by {inches[1].to_fixed(2)}"
}

pub fn read_png(file: [u8]) -> Bitmap {
  expect file[1..4] == "PNG".bytes and file[24] == 8 and file[25] is 2 | 6 and file[28] == 0
  (width, height) = (number_at(file, 16), number_at(file, 20))
  channels = if file[25] == 6 { 4 } else { 3 }
  var packed = List<u8>()
  for chunk in chunks_of(file) {
    expect chunk.kind != "tRNS"
    if chunk.kind == "IDAT" { packed.extend(chunk.body) }
  }

  rows = inflate(packed[2..])
  expect rows.size == height * (width * channels + 1)
  Bitmap { width, height, channels, bytes: unfiltered(rows, width * channels, channels) }
}

fn number_at(file: [u8], at: Int) -> Int { Int(file.be32(at) else panic("the file is cut short")) }

// Each row begins with the number of a way to guess a byte from those left of it and above it.
fn unfiltered(rows: [u8], row_size: Int, channels: Int) -> List<u8> {
  var bytes = List<u8>()
  for start in 0..rows.size by row_size + 1 {
    for x in 0..row_size {
      (at, has_left, has_above) = (bytes.size, x >= channels, start > 0)
      left = if has_left { Int(bytes[at - channels]) } else { 0 }
      above = if has_above { Int(bytes[at - row_size]) } else { 0 }
      corner = if has_left and has_above { Int(bytes[at - row_size - channels]) } else { 0 }
      guess = match rows[start] {
        0 => 0
        1 => left
        2 => above
        3 => (left + above) / 2
        else => paeth(left, above, corner)
      }

      bytes.push(u8.wrap(Int(rows[start + 1 + x]) + guess))
    }
  }

  bytes
}

fn paeth(left: Int, above: Int, corner: Int) -> Int {
  (a, b, c) = ((above - corner).abs(), (left - corner).abs(), (left + above - 2 * corner).abs())
  if a <= b and a <= c { left } else if b <= c { above } else { corner }
}

type Bits { bytes: [u8], at: Int = 0 }

fn Bits.next(edit self, count: Int) -> Int {
  var number = 0
  for place in 0..count {
    number += ((Int(@bytes[@at / 8]) >> (@at % 8)) & 1) << place
    @at += 1
  }

  number
}

// A Huffman code, as the symbols that have each length.
type Code { symbols: List<List<Int>> }

fn Code.new(lengths: [Int]) -> Code {
  var symbols = List.filled(16, List<Int>())
  for symbol, length in lengths { symbols[length].push(symbol) }

  Code { symbols }
}

fn Bits.symbol(edit self, code: Code) -> Int {
  var rank = 0
  for symbols in code.symbols[1..] {
    rank = 2 * rank + @next(1)
    if rank < symbols.size { return symbols[rank] }
    rank -= symbols.size
  }

  panic("no symbol has this code")
}

// The codes for a block's bytes and lengths, and for its distances.
fn Bits.codes(edit self, is_fixed: Bool) -> (Code, Code) {
  if is_fixed {
    fixed = List.filled(144, 8) + List.filled(112, 9) + List.filled(24, 7) + List.filled(8, 8)
    return (Code(fixed), Code(List.filled(30, 5)))
  }

  literals = @next(5) + 257
  distances = @next(5) + 1
  given = @next(4) + 4
  var own = List.filled(19, 0), lengths = List<Int>()
  for symbol in [16, 17, 18, 0, 8, 7, 9, 6, 10, 5, 11, 4, 12, 3, 13, 2, 14, 1, 15][..given] {
    own[symbol] = @next(3)
  }

  code = Code(own)
  while lengths.size < literals + distances {
    match @symbol(code) {
      16 => lengths.grow_by(@next(2) + 3, lengths[lengths.size - 1])
      17 => lengths.grow_by(@next(3) + 3, 0)
      18 => lengths.grow_by(@next(7) + 11, 0)
      length => lengths.push(length)
    }
  }

  (Code(lengths[..literals]), Code(lengths[literals..]))
}

// After the first few symbols, each `group` of them stands for ranges twice as wide as the last.
fn Bits.number(edit self, symbol: Int, group: Int) -> Int {
  if symbol < group { return symbol }
  extra = symbol / group - 1
  ((group + symbol % group) << extra) + @next(extra)
}

fn Bits.stored(edit self) -> List<u8> {
  @at = @at.ceil_div(8) * 8
  size = @next(32) & 0xffff
  List.filled_by(size, _ => u8(@next(8)))
}

fn inflate(packed: [u8]) -> List<u8> {
  var bits = Bits { bytes: packed }, bytes = List<u8>(), is_last = false
  while not is_last {
    is_last = bits.next(1) == 1
    kind = bits.next(2)
    if kind == 0 {
      bytes.append(bits.stored())
      continue
    }

    (literals, distances) = bits.codes(kind == 1)
    loop {
      symbol = bits.symbol(literals)
      if symbol == 256 { break }
      if symbol < 256 {
        bytes.push(u8(symbol))
        continue
      }

      length = if symbol == 285 { 258 } else { bits.number(symbol - 257, 4) + 3 }
      distance = bits.number(bits.symbol(distances), 2) + 1
      for _ in 0..length { bytes.push(bytes[bytes.size - distance]) }
    }
  }

  bytes
}
