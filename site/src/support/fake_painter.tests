import sim
import ../rules/postcard { Cell }
import ../state/painter { Painter }

// In place of a PNG it gives the pictures' names in order, and only after a while.
pub data FakePainter { is_broken: Bool = false }

pub FakePainter is Painter {
  fn paint(self, cells: List<Cell>) -> Painter.paint {
    Sim.delay(2000)
    if @is_broken { return :spoiled }
    :png(cells.map(cell => cell.picture.name).join(" ").into_bytes())
  }
}
