// Three tabs play two walls in any order, while the storage fills up and is emptied. What they show
// and what's saved are compared with a plain model of the rules in README.md.
import random
import test_tabs { BrowserTab, css, open_blank_tab }
import ./rules/pictures { Picture }
import ./state/saved { SavedWall, read_walls }
import ./support/playing { shows_notice, tally }

with test_tabs

// Either of a wall's pictures may be hung first, and docking the other on that side solves it.
table Pair | key: Str | title: Str       | one: Picture | other: Picture | side: Str  | seam: Str {
  row      | "1"      | "Side by Side"   | :fox         | :cat           | "right of" | "|"
  column   | "2"      | "Over and Under" | :train       | :whale         | "below"    | "/"
}

// The pictures in a frame, in the order in which they were hung.
type Frame = List<Picture>

data Record { frames: Map<Pair, Frame> = Map(), solved: Set<Pair> = Set() }

data Player { tab: BrowserTab, wall: Pair = :row, unsaved: Record = Record {} }

fn Player.frame(self, saved: Record) -> Frame {
  @unsaved.frames.get(@wall) else saved.frames.get(@wall) else []
}

fn Player.go_to(edit self, wall: Pair) {
  if wall == @wall { return }
  @tab.click("All walls")
  @tab.click(css(".entry", showing: wall.title))
  @wall = wall
}

// Hangs a picture, docks the second or starts over, whichever comes next. Gives the new frame.
fn Player.play(self, frame: Frame, first: Picture) -> Frame {
  if frame.size == 2 {
    @tab.click("Start over")
    return []
  }

  next = if frame.is_empty() {
    first
  } else if frame[0] == @wall.one {
    @wall.other
  } else {
    @wall.one
  }

  @tab.press_in(next.title, "enter")
  dot: Text = if frame is [hung] {
    "Dock {@wall.side} the {hung.title}"
  } else {
    "Hang in the frame"
  }

  @tab.press_in(dot, "enter")
  frame + [next]
}

// All that one player has left unsaved is saved, and a board wins over any other's on that wall.
fn save(edit players: List<Player>, who: Int, edit saved: Record) {
  unsaved = replace(edit players[who].unsaved, Record {})
  for wall in unsaved.solved { saved.solved.add(wall) }
  for wall, frame in unsaved.frames {
    if frame == (saved.frames.get(wall) else []) { continue }
    saved.frames[wall] = frame
    for edit player in players { _ = player.unsaved.frames.swap_remove(wall) }
  }
}

fn expect_shown(player: Player, saved: Record) {
  solved = Pair.all.count(wall => saved.solved.has(wall) or player.unsaved.solved.has(wall))
  expect tally(player.tab) == "{solved}/24"
  for picture in [player.wall.one, player.wall.other] {
    is_hung = player.tab.count(css("#piece-{picture.name}.on-floor")) == 0
    expect is_hung == player.frame(saved).has(picture)
  }
}

fn expect_stored(tab: BrowserTab, saved: Record) {
  walls = read_walls(tab.stored(:local, "walls") else `{}`) else panic("the save is damaged")
  for wall in Pair.all {
    stored = walls.get(wall.key) else SavedWall {}
    frame = saved.frames.get(wall) else []
    expect stored.hung == frame.map(picture => picture.name).join(" {wall.seam} ")
    expect (stored.solution != "") == saved.solved.has(wall)
  }
}

fn join_in() -> Player {
  tab = open_blank_tab()
  tab.store(:local, "sound", "false")
  tab.visit("/?wall=1")
  Player { tab }
}

test "every move that has room is saved, with all before it, and no tab loses another's work" {
  set_time_limit(3m)
  var rng = random.new(each(0..12)), saved = Record {}
  var players = List.filled_by(3, _ => join_in())
  for _ in 0..30 {
    (who, wall, is_full) = (rng.below(3), Pair.all[rng.below(2)], rng.chance(0.6))
    tab = players[who].tab
    players[who].go_to(wall)
    tab.set_storage_full(is_full)
    frame = players[who].play(players[who].frame(saved), [wall.one, wall.other][rng.below(2)])
    tab.set_storage_full(false)
    players[who].unsaved.frames[wall] = frame
    if frame.size == 2 { players[who].unsaved.solved.add(wall) }
    if not is_full { save(edit players, who, edit saved) }

    expect_stored(tab, saved)
    for player in players { expect_shown(player, saved) }
    expect is_full or not shows_notice(tab)
    if shows_notice(tab) and rng.chance(0.5) { tab.click("Dismiss") }
  }
}
