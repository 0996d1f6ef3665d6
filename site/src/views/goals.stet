// The checklist for a wall: each thing that it asks for, and how the frame stands against that.
import ../rules/block { Block }
import ../rules/layout { Layout, lay_out }
import ../rules/pictures { Picture }
import ../rules/puzzle { Demand, Puzzle, gap, is_met }
import ./wording { names }

pub data Goal { key text: Text, detail: Text, is_met: Bool, pictures: List<Picture> = [] }

pub fn goals(puzzle: Puzzle, hung: Block?) -> List<Goal> {
  layout = hung.map(block => lay_out(block))
  var list: List<Goal> = [count_goal(puzzle, layout?.tiles.size else 0), shape_goal(puzzle, layout)]
  for demand in puzzle.demands { list.push(demand_goal(demand, layout)) }

  list
}

fn count_goal(puzzle: Puzzle, hung: Int) -> Goal {
  total = puzzle.pictures.size
  text: Text = if total == 2 { "Hang both pictures" } else { "Hang all {total} pictures" }
  Goal { text, detail: "{hung} of {total} in the frame", is_met: hung == total }
}

fn shape_goal(puzzle: Puzzle, layout: Layout?) -> Goal {
  text = "Fill the {puzzle.frame.text()} frame"
  shape = layout?.shape() else return Goal { text, detail: "It's empty", is_met: false }
  bare = gap(shape, puzzle.frame)
  verdict = match bare {
    none => "an exact fit"
    some(:beside(_)) => "too narrow"
    some(:above(_)) => "too wide"
  }

  Goal { text, detail: "Yours is {shape.text()}, {verdict}", is_met: bare is none }
}

fn demand_goal(demand: Demand, layout: Layout?) -> Goal {
  text = match demand {
    :largest(picture) => "Make the {picture.title} the largest"
    :touching(a, b) => "Make the {a.title} touch the {b.title}"
  }

  var goal = Goal {
    text,
    detail: "Not in the frame yet",
    is_met: false,
    pictures: demand.pictures(),
  }

  hung = layout else return goal
  if goal.pictures.any(picture => hung.tile(picture) is none) { return goal }
  goal.is_met = is_met(demand, hung)
  goal.detail = match demand {
    :largest(picture) => if goal.is_met { "It has the most area" } else { rivalry(picture, hung) }
    :touching(_, _) => if goal.is_met { "They share an edge" } else { "They share no edge" }
  }

  goal
}

fn rivalry(picture: Picture, layout: Layout) -> Text {
  most = layout.tiles.map(tile => tile.area()).max() else panic("a layout has a tile")
  leaders = layout.tiles.filter(tile => tile.area() == most).map(tile => tile.picture)
  rivals = names(leaders.filter(leader => leader != picture))
  if leaders.has(picture) { "It only ties with {rivals}" } else { "It's smaller than {rivals}" }
}
