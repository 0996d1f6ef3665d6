// The wall that's being played, which the page's address names.
import router
import ../rules/board { Board, Destination }
import ../rules/pictures { Picture }
import ../rules/wall_id { WallId }

live wanted = WallId.parse(router.query("wall") else "") else WallId.numbered(1)

pub var id = @wanted
pub var wall = @id.wall()
pub var board = Board(@wall.puzzle.pictures)

pub live is_solved = @board.hung is some(block) and @wall.puzzle.is_solved_by(block)

task follow_address {
  restart on @wanted

  if @wanted != @id { open(@wanted) }
}

fn open(chosen: WallId) {
  @id = chosen
  @wall = chosen.wall()
  @board = Board(@wall.puzzle.pictures)
}

pub fn carry(group: [Picture], destination: Destination) { @board.carry(group, destination) }
