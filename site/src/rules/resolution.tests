import ../support/png { Chunk }

fn file_of(chunks: [Chunk]) -> List<u8> {
  var file: List<u8> = [0x89, 'P', 'N', 'G', 13, 10, 26, 10]
  for chunk in chunks {
    checked = concat([chunk.kind, chunk.body])
    file.put_be32(u32(chunk.body.size))
    file.extend(checked)
    file.put_be32(crc.crc32(0, checked))
  }

  file
}

test "whatever else a browser writes is kept, and the one resolution is ours" (
  parts: List<(Bool, List<u8>)>,
) {
  (header, end) =
    (Chunk { kind: "IHDR", body: List.filled(13, u8(1)) }, Chunk { kind: "IEND", body: [] })
  ours = Chunk { kind: "pHYs", body: [0, 0, 0x2e, 0x23, 0, 0, 0x2e, 0x23, 1] }
  given = parts.map(((is_resolution, body)) => Chunk {
    kind: if is_resolution { "pHYs" } else { "IDAT" },
    body,
  })

  kept = given.filter(chunk => chunk.kind == "IDAT")
  expect with_resolution(file_of([header] + given + [end]))
    == file_of([header, ours] + kept + [end])
}
