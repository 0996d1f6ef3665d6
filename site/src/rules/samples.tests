// Blocks for the tests that try many of them.
import random
import ./block { Block }
import ./pictures { Picture }
import ./surprise { dock_at_random }

// From one to eight different pictures, docked at random.
pub fn sample_block(seed: u32) -> Block {
  var rng = random.new(seed)
  count = rng.between(1, 8)
  pictures = rng.sample(Picture.all, count)
  dock_at_random(pictures, edit rng)
}
