// Marks a PNG as 300 dots an inch, which a canvas has no way to do. See RFC 2083, 3.2 and 4.2.5.
import crc

const pixels_a_meter = 11_811
const unit_is_meter = 1
const signature_size = 8

// A chunk's length, kind and checksum take four bytes each.
const chunk_overhead = 12

// The resolution goes straight after the header, and replaces any that the browser put in.
pub fn with_resolution(png: [u8]) -> List<u8> {
  var marked: List<u8> = png[..signature_size], at = signature_size
  while at < png.size {
    size = Int(png.be32(at) else panic("a chunk begins with its length")) + chunk_overhead
    kind = png[at + 4..at + 8]
    if kind != "pHYs".bytes { marked.extend(png[at..at + size]) }
    if kind == "IHDR".bytes { marked.extend(resolution_chunk()) }
    at += size
  }

  marked
}

fn resolution_chunk() -> List<u8> {
  var chunk = List<u8>()
  chunk.put_be32(9)
  chunk.extend("pHYs")
  chunk.put_be32(pixels_a_meter)
  chunk.put_be32(pixels_a_meter)
  chunk.push(unit_is_meter)
  chunk.put_be32(crc.crc32(0, chunk[4..]))
  chunk
}
