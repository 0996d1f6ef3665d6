// Blocks for the tests that try many of them.
import random
import ./block { Block }
import ./pictures { Picture }

// From one to eight different pictures, docked at random.
pub fn sample_block(seed: u32) -> Block {
  var rng = random.new(seed)
  count = rng.between(1, 8)
  pictures = rng.sample(Picture.all, count)
  dock_at_random(pictures, edit rng)
}

pub fn dock_at_random(pictures: [Picture], edit rng: random.Rng) -> Block {
  if pictures is [only] { return :single(only) }
  cut = rng.between(1, pictures.size - 1)
  first = dock_at_random(pictures[..cut], edit rng)
  second = dock_at_random(pictures[cut..], edit rng)
  :pair(if rng.chance(0.5) { :row } else { :column }, first, second)
}
