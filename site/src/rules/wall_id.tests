import codec
import sha256
import ./notation
import ./puzzle { Demand }

fn demand_text(demand: Demand) -> Text {
  match demand {
    :largest(picture) => "{picture.name} largest"
    :touching(a, b) => "{a.name} touches {b.name}"
  }
}

// All that a player can see of a wall, and the answer that it's built round.
fn described(key: Str) -> Text {
  wall = WallId.parse(key)?.wall() else panic("the key names no wall")
  puzzle = wall.puzzle
  pictures = puzzle.pictures.map(picture => Text(picture.name)).join(" ")
  parts: List<Text> = [puzzle.frame.text(), pictures, notation.write(wall.answer)]
  (parts + puzzle.demands.map(demand_text)).join("; ")
}

// Links and saves hold only a wall's key. If one of the tests below fails, a change has given
// someone's link another wall, and has voided their solution. So undo it, or give new walls new
// keys.
test described {
  "small-0"     => "7:8; fox lemons boat heron; (lemons / fox) | (boat / heron)"
  "small--5"    => "5:6; cat tulips balloon whale; (balloon / whale) | (tulips / cat)"
  "medium-0"    => "10:11; fox moon whale heron owl; ((owl / fox) | moon) / (heron | whale); fox touches heron"
  "large-99999" => "9:5; fox lemons boat fish teapot train; ((teapot / boat) | train) / (fox | fish | lemons); train largest; fox touches boat"
  "2027-01-09"  => "11:7; boat lighthouse heron teapot train; lighthouse | heron | (boat / teapot / train); boat touches heron"
  "2028-02-29"  => "4:5; lemons whale dunes lighthouse pear; (dunes / whale / lemons / pear) | lighthouse; whale touches dunes"
}

// A small change, as to what counts as handsome, alters only a few seeds' walls.
fn fingerprint(keys: [Text]) -> Text {
  codec.hex(sha256.sha256(keys.map(key => described(key)).join("\n"))[..8])
}

test "the numbered walls are as they were published" {
  expect fingerprint(List.filled_by(24, index => "{index + 1}")) == "2f58d234117b57d8"
}

test "surprises from all over the range of seeds are as they were published" {
  (scale, published) = each(
    ("small", "a9054755b546a89b"),
    ("medium", "9c21915c58cb905a"),
    ("large", "3b2d2bd60e903e5d"),
  )
  expect fingerprint(List.filled_by(200, index => "{scale}-{index * 499}")) == published
}

test "a year of daily walls are as they were published" {
  first = Date.parse("2027-01-09") else panic("it's a date")
  days = List.filled_by(366, index => "{first.plus_days(index) else panic("it's a date")}")
  expect fingerprint(days) == "f033505771a1aa43"
}

test "every surprise's key reads back" (scale: Scale, seed: Int) {
  id = WallId.surprise(scale, seed)
  expect WallId.parse(id.key()) == id
}
