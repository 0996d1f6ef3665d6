// The places in a block where something can be docked. No two of them give the same arrangement.
import ./block { Axis, Block }
import ./edits { Side }
import ./pictures { Picture }

// An edge is on the outside of the whole block, between two parts of a row or a column, or along
// the flank of some of those parts.
pub type EdgeKind = outside | seam | flank

pub data Edge { kind: EdgeKind, side: Side, group: List<Picture> }

// Two neighboring parts of a row or a column.
pub data Seam { axis: Axis, before: List<Picture>, after: List<Picture> }

pub fn Seam.pictures(self) -> List<Picture> { @before + @after }

// The seam, as an edge of the part before it.
pub fn Seam.edge(self) -> Edge {
  Edge { kind: :seam, side: if @axis == :row { :right } else { :bottom }, group: @before }
}

pub fn outside_edges(block: Block) -> List<Edge> {
  Side.all.map(side => Edge { kind: :outside, side, group: block.pictures() })
}

pub fn all_edges(block: Block) -> List<Edge> {
  outside_edges(block) + seams(block).map(seam => seam.edge()) + flanks(block)
}

pub fn seams(block: Block) -> List<Seam> {
  :pair(axis, _, _) = block else return []
  parts = block.parts(axis)
  var found = parts.flat_map(part => seams(part))
  for at in 1..parts.size {
    found.push(Seam { axis, before: parts[at - 1].pictures(), after: parts[at].pictures() })
  }

  found
}

// Both flanks of every run of parts but the whole, whose flanks belong to what's round it.
fn flanks(block: Block) -> List<Edge> {
  :pair(axis, _, _) = block else return []
  parts = block.parts(axis)
  sides: List<Side> = if axis == :row { [:top, :bottom] } else { [:left, :right] }
  var found = parts.flat_map(part => flanks(part))
  for length in 1..parts.size {
    for start in 0..=parts.size - length {
      group = parts[start..start + length].flat_map(part => part.pictures())
      found.append(sides.map(side => Edge { kind: :flank, side, group }))
    }
  }

  found
}
