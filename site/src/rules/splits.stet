// Ways to share some pictures out in two.
import ./block { Block }
import ./pictures { Picture }
import ./search_lemmas { is_made_of, part_without, parts_into }
import ./sides { any_of, has }

pub data Split { chosen: List<Picture>, rest: List<Picture> }

// The split chooses those of the pictures that are in the part.
pub spec fn Split.chooses(self, part: Block, pictures: [Picture]) -> Bool {
  @rest.size == pictures.count(picture => not has(part, picture)) and every picture: Picture {
    spec count = pictures.count_of(picture)
    (@chosen.count_of(picture), @rest.count_of(picture))
      == if has(part, picture) { (count, 0) } else { (0, count) }
  }
}

// Every way to choose some of the pictures, from none of them to all.
pub fn splits(pictures: [Picture]) -> List<Split> {
  claim every part: Block {
    any split in result { split.chooses(part, pictures) }
  }

  first = pictures.first() else return [Split { chosen: [], rest: [] }]
  var found = List<Split>()
  others = splits(pictures[1..])
  for at, split in others {
    invariant every done in others[..at], part: Block {
      if done.chooses(part, pictures[1..]) {
        any it in found { it.chooses(part, pictures) }
      }
    }

    found.push(Split { chosen: split.chosen, rest: [first] + split.rest })
    found.push(Split { chosen: [first] + split.chosen, rest: split.rest })
  }

  found
}

// Every way for a seam to part the pictures. The first is never chosen, so no way is here twice.
pub fn cuts(pictures: [Picture]) -> List<Split> {
  claim every block: Block {
    if block is :pair(_, _, _) and is_made_of(block, pictures) {
      any cut in result { parts_into(block, cut.chosen, cut.rest) }
    }
  }

  prove every block: Block {
    if is_made_of(block, pictures) { pictures.count_of(any_of(block)) == 1 }
  }

  first = pictures.first() else return []
  var found = List<Split>()
  others = splits(pictures[1..])
  for at, split in others {
    invariant every done in others[..at], part: Block {
      if done.chooses(part, pictures[1..]) and not has(part, first) and not done.chosen.is_empty() {
        any it in found { it.chooses(part, pictures) }
      }
    }

    if split.chosen.is_empty() { continue }
    found.push(Split { chosen: split.chosen, rest: [first] + split.rest })
  }

  prove every block: Block {
    if block is :pair(_, _, _) and is_made_of(block, pictures) {
      any cut in found { parts_into(block, cut.chosen, cut.rest) }
    }
  } by {
    part = part_without(block, first)
    prove not has(part, first) and pictures[1..].count_of(any_of(part)) == 1
    prove any cut in found { cut.chooses(part, pictures) }
    prove every cut in found {
      if cut.chooses(part, pictures) { parts_into(block, cut.chosen, cut.rest) }
    }
  }

  found
}
