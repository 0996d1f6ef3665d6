// Going from one wall to another.
import router
import time
import ../rules/museum { exhibits }
import ../rules/surprise { Scale }
import ../rules/wall_id { WallId }
import ./game
import ./saving

const surprises = 100_000

pub live solved_count = count_solved()

fn count_solved() -> Int {
  var count = 0
  for number in 1..=exhibits.size {
    if saving.solution(:numbered(number)) is not none { count += 1 }
  }

  count
}

pub fn address(id: WallId) -> Href { "?wall={id.key()}" }

// The daily wall changes at the player's own midnight.
pub fn today() -> WallId {
  :daily(time.date(Clock.now() + 1m * Window.utc_offset_minutes()))
}

pub fn to_surprise(scale: Scale) {
  router.push(address(:surprise(scale, Random.below(surprises))))
}

// After the last numbered wall come any that were skipped, and after those there are surprises.
pub fn to_next() {
  match game.id {
    :numbered(number) if number < exhibits.size => router.push(address(:numbered(number + 1)))
    :numbered(_) => {
      if saving.first_unsolved() is some(skipped) {
        router.push(address(skipped))
      } else {
        to_surprise(:large)
      }
    }
    :daily(_) => to_surprise(:medium)
    :surprise(scale, _) => to_surprise(scale)
  }
}
