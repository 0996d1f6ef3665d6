import ../rules/notation { write }
import ./saved { read_walls }

fn id_of(key: Str) -> WallId { WallId.parse(key) else panic("the key names no wall") }

fn listed(walls: Map<Text, SavedWall>) -> List<Text> {
  unfinished(walls, id_of("2027-03-01")).map(id => id.key())
}

// The walls that may be listed, in the order that they should be.
const listable: List<Text> = [
  "9999-12-31", "2027-03-02", "2027-02-28", "2027-01-31", "2026-12-31", "0000-01-01",
  "small--9223372036854775808", "small-7", "small-10", "medium-0", "medium-99999", "large-3",
  "large-9223372036854775807",
]

const never_listed: List<Text> = ["1", "24", "2027-03-01"]

type KeyIndex = Int where 0 <= it < 16
type Progress = blank | started_over | hung | grouped | solved | begun_again | wrongly_solved

fn saved_with(progress: Progress, id: WallId) -> SavedWall {
  wall = id.wall()
  names = wall.puzzle.pictures.map(picture => Text(picture.name))
  answer = write(wall.answer)
  match progress {
    :blank => SavedWall {}
    :started_over => SavedWall { floor: names.reversed() }
    :hung => SavedWall { hung: names[0] }
    :grouped => SavedWall { floor: ["{names[0]} / {names[1]}"] }
    :solved => SavedWall { hung: answer, solution: answer }
    :begun_again => SavedWall { hung: names[0], solution: answer }
    :wrongly_solved => SavedWall { hung: names[0], solution: names[1] }
  }
}

test "just the begun walls are listed, in order, however they were saved" (
  steps: List<(KeyIndex, Progress)>,
) {
  keys = listable + never_listed
  var walls = Map<Text, SavedWall>(), latest = Map<Text, Progress>()
  for (index, progress) in steps {
    walls[keys[index]] = saved_with(progress, id_of(keys[index]))
    latest[keys[index]] = progress
  }

  expect listed(walls)
    == listable.filter(key => latest.get(key) is some(:hung | :grouped | :wrongly_solved))
}

test "a key that names no wall, or spells one in another way, is passed over" {
  key: Text = each("", "huge-1", "small-", "2027-02-30", "25", "small-07", "small-+7", "Small-7")
  begun = SavedWall { hung: "moon" }
  var walls = Map<Text, SavedWall>()
  walls[key] = begun
  expect listed(walls).is_empty()
  walls["small-7"] = begun
  expect listed(walls) == ["small-7"]
}

test "a damaged wall is listed by the board that it would open with" {
  (entry, count) = each(
    (`{"hung": "fox"}`, 0),
    (`{"floor": ["moon / moon"]}`, 0),
    (`{"hung": "moon", "floor": 7}`, 1),
    (`{"hung": "fax", "floor": ["moon / lemons"]}`, 1),
    (`{"hung": "(moon / lemons) | (lighthouse / heron)", "solution": 7}`, 0),
  )
  walls = read_walls("\{\"small-7\": {entry}}") else panic("it's an object")
  expect listed(walls).size == count
}
