import ./notation { write }

test "a surprise wall has its scale's pictures and demands" (scale: Scale, seed: Int) {
  puzzle = wall(scale, seed).puzzle
  expect puzzle.pictures.size == scale.picture_count
  expect puzzle.frame.width <= 12 and 0.75 <= puzzle.frame.to_float() <= 2.0
  match scale {
    :small => expect puzzle.demands.is_empty()
    :medium => expect puzzle.demands is [:touching(_, _)]
    :large =>
      expect puzzle.demands is [:largest(chosen), :touching(a, b)] and chosen != a and chosen != b
  }
}

// Links and saved progress hold only the seed.
test "a seed always gives the same wall" {
  expect write(wall(:large, 4821).answer) == "(moon / owl) | ((lighthouse | heron | fox) / whale)"
}
