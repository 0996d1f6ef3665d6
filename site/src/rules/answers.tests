import ./by_hand { reachable }
import ./edits
import ./museum { exhibits }
import ./notation { block_of, write }
import ./surprise { Scale }

fn written(blocks: [Block]) -> List<Text> {
  var texts = List<Text>()
  for text in Set.of(blocks.map(block => write(block))) { texts.push(text) }

  texts.sorted()
}

test "a wall has each answer that fills the frame and meets its demand" {
  expect written(answers(exhibits[0].wall.puzzle)) == ["cat | fox", "fox | cat"]
  expect written(answers(exhibits[18].wall.puzzle)) == [
    "((moon | dunes) / peaks) | balloon",
    "(peaks / (moon | dunes)) | balloon",
    "balloon | ((dunes | moon) / peaks)",
    "balloon | (peaks / (dunes | moon))",
  ]
}

test "the search finds just the answers that trying every dot does" {
  set_time_limit(3m)
  puzzle = exhibits[each(0..23)].wall.puzzle
  expect written(answers(puzzle)) == written(reachable(puzzle, none))
}

test "it does on small and medium surprises too" (seed: u32) {
  puzzle = surprise.wall(each(Scale.small, Scale.medium), seed).puzzle
  expect written(answers(puzzle)) == written(reachable(puzzle, none))
}

// Trying every dot is too slow for seven pictures, so three are hung already.
test "on the largest wall, it finds all that can be built on a start" {
  set_time_limit(3m)
  puzzle = exhibits[23].wall.puzzle
  start = block_of("cat | (peaks / lighthouse)")
  found = answers(puzzle)
    .filter(answer => edits.only(answer, start.pictures()).map(it => write(it)) == write(start))
  expect not found.is_empty() and written(found) == written(reachable(puzzle, start))
}
