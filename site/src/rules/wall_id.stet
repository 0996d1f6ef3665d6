// Names a wall, in an address and in what's saved.
import time { Date }
import ./museum { exhibits }
import ./surprise { Scale }
import ./wall { Wall }

pub type WallId = numbered(Int) | daily(Date) | surprise(Scale, seed: Int)

pub fn WallId.key(self) -> Text {
  match self {
    :numbered(number) => "{number}"
    :daily(date) => "{date}"
    :surprise(scale, seed) => "{scale.name}-{seed}"
  }
}

pub fn WallId.parse(key: Str) -> WallId? {
  if key.to_int() is some(number) {
    return if 1 <= number <= exhibits.size { WallId.numbered(number) } else { none }
  }

  if Date.parse(key) is some(date) { return WallId.daily(date) }
  (scale, some(seed)) = key.cut('-') else return none
  WallId.surprise(try Scale.from_name(scale), try seed.to_int())
}

pub fn WallId.wall(self) -> Wall {
  match self {
    :numbered(number) => exhibits[number - 1].wall
    :daily(date) => surprise.wall(:medium, date.year * 10_000 + date.month * 100 + date.day)
    :surprise(scale, seed) => surprise.wall(scale, seed)
  }
}

test "a key names one wall, and reads back" {
  key = each("1", "24", "2027-01-09", "small-0", "large-4821")
  expect WallId.parse(key)?.key() == key
}

expect WallId.parse(each("", "0", "25", "-1", "2027-02-30", "huge-1", "small-", "small")) is none
