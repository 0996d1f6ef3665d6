// The wall that's being played.
import ../rules/board { Board }
import ../rules/wall_id { WallId }

pub var id = WallId.numbered(1)
pub var wall = @id.wall()
pub var board = Board(@wall.puzzle.pictures)
