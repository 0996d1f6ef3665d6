// Where a hint's step is marked on the stage.
import ../rules/board { Destination }
import ../rules/edits { Side }
import ../rules/hint { Step }
import ../rules/pictures { Picture }
import ./geometry { Area }
import ./scene { Scene, Stage }

// The mark round the floor clears the frame's plate, and the feet of what stands there.
const floor_margin = 7.0

// What the step's piece goes into or against, and on which side of that if it's docked.
pub data Place { area: Area, side: Side? = none }

// The pictures that the step moves.
pub fn moved_by(step: Step) -> List<Picture> {
  match step {
    :carry(group, :instead_of(other)) => group + [other]
    :carry(group, _) | :take_apart(group) => group
  }
}

// A swap's places are its pictures, and a group is taken apart where it lies. A place also goes
// unmarked while some of it is in hand.
pub fn place_of(step: Step, stage: Stage, scene: Scene) -> Place? {
  :carry(_, destination) = step else return none
  match destination {
    :empty_frame => Place { area: scene.frame }
    :floor => Place { area: Area { ..stage.floor, y: stage.floor.y + floor_margin } }
    :instead_of(_) => none
    :beside(side, target) => {
      hung = try scene.hung
      if not target.all(picture => hung.block.pictures().has(picture)) { return none }
      Place { area: hung.area_of(target), side }
    }
  }
}

// Where the step takes what's held, if that's its piece. Either picture of a swap will do.
pub fn destination_for(held: [Picture], step: Step) -> Destination? {
  :carry(group, destination) = step else return none
  if held == group { return destination }
  if destination is :instead_of(other) and held == [other] {
    Destination.instead_of(group[0])
  } else {
    none
  }
}
