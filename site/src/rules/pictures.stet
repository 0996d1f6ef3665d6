// The collection. A picture has a shape, and no size until it's hung.
import ./ratio { Length, Ratio }

pub table Picture | title: Str   | width: Length | height: Length {
  fox             | "Fox"        | 1             | 1
  moon            | "Moon"       | 1             | 1
  lemons          | "Lemons"     | 1             | 1
  boat            | "Sailboat"   | 3             | 2
  peaks           | "Peaks"      | 3             | 2
  fish            | "Goldfish"   | 3             | 2
  cat             | "Cat"        | 2             | 3
  tulips          | "Tulips"     | 2             | 3
  balloon         | "Balloon"    | 2             | 3
  whale           | "Whale"      | 2             | 1
  dunes           | "Dunes"      | 2             | 1
  lighthouse      | "Lighthouse" | 1             | 2
  heron           | "Heron"      | 1             | 2
  teapot          | "Teapot"     | 4             | 3
  village         | "Village"    | 4             | 3
  owl             | "Owl"        | 3             | 4
  pear            | "Pear"       | 3             | 4
  train           | "Train"      | 3             | 1
}

pub fn Picture.shape(self) -> Ratio { Ratio(@width, @height) }

expect Picture.boat.shape().text() == "3:2"

// Where its file is served, from site/public.
pub fn Picture.address(self) -> Url { "./pictures/{@name}.svg" }

pub fn occurrences(pictures: [Picture], wanted: Picture) -> Int {
  claim result == pictures.count_of(wanted)

  pictures.count(picture => picture == wanted)
}

// The pictures of one wall.
pub type Selection = List<Picture> where it.all(picture => occurrences(it, picture) == 1)
