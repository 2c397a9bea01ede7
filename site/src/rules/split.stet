// A crack on its way through a block. It crosses a column at a time, and has a height of its own in
// each lane, so a flaw can throw part of it and leave the rest alone.
import ./block { Block }
import ./sheet { Column, Lane, Layers, Sheet, area, columns, lanes, max_layers, point }

// The block stays whole until the leaf is lifted off, and `leaf` is what lies over the crack so
// far. `front` has the crack's height in each lane, or none where it has come out through the
// surface.
pub type Split {
  pub readonly block: Block,
  pub readonly leaf: Sheet,
  pub readonly front: List<Layers?>,
  pub readonly reached: Int,
}
  claim 0 <= @reached <= columns and @front.size == lanes
  // The leaf has only what the block had, and nothing that the crack has yet to reach.
  claim every at in 0..area { @leaf.points[at] <= @block.surface.points[at] }
  claim every at in @reached * lanes..area { @leaf.points[at] == 0 }

// Starts a level crack, `depth` layers under the block's near edge.
pub fn Split.new(take block: Block, depth: Layers) -> Split {
  claim result.block == block and result.reached == 0

  edge = sheet.commonest(block.surface.across(0)) else panic("a sheet has lanes")
  height: Layers = max(edge - depth, 0)
  Split { block, leaf: Sheet.even(0), front: List.filled(lanes, some(height)), reached: 0 }
}

pub fn Split.is_over(self) -> Bool { @reached == columns or @front.all(height => height is none) }

// Whether the crack went straight on in a lane, as far as there was mica to go through, or else met
// one of the block's flaws.
pub spec fn holds_its_layer(before: Split, after: Split, lane: Lane) -> Bool {
  height = before.front[lane] else return after.front[lane] is none
  if before.reached == columns { return after.front[lane] == height }
  after.front[lane] == height
    or (after.front[lane] is none and before.block.surface.at(before.reached, lane) <= height)
    or any flaw in before.block.flaws { flaw.blocks(before.reached, lane, height) }
}

// Opens the next column, after moving the whole crack up by `rise` layers.
pub fn Split.advance(edit self, rise: Int) {
  require @reached < columns and -1 <= rise <= 1
  spec column = old @reached
  claim @reached == column + 1 and @block == old @block
  claim every lane in 0..lanes {
    @front[lane] == next_height(@block, column, lane, (old @front)[lane], rise)
  }

  claim if rise == 0 {
    every lane in 0..lanes { holds_its_layer(old self, self, lane) }
  }

  // The leaf gains just what's over the crack, and the part that was already open stays as it was.
  claim every lane in 0..lanes {
    @leaf.at(column, lane) == over(@block.surface.at(column, lane), @front[lane])
  }

  claim every at in 0..column * lanes { @leaf.points[at] == (old @leaf).points[at] }

  for lane in 0..lanes {
    height = next_height(@block, @reached, lane, @front[lane], rise)
    @front[lane] = height
    @leaf.points[point(@reached, lane)] = over(@block.surface.at(@reached, lane), height)
  }

  @reached += 1
}

fn next_height(block: Block, column: Column, lane: Lane, from: Layers?, rise: Int) -> Layers? {
  surface = block.surface.at(column, lane)
  aimed = (try from + rise).clamp(0, max_layers)
  if aimed >= surface { return none }
  height = block.flaw_at(column, lane, aimed).map(flaw => flaw.deflect(lane)) else aimed
  if height < surface { height } else { none }
}

fn over(surface: Layers, crack: Layers?) -> Layers { surface - (crack else surface) }

// The block as it will be once the leaf is lifted off.
pub fn Split.remainder(self) -> Block {
  claim every at in 0..area {
    result.surface.points[at] + @leaf.points[at] == @block.surface.points[at]
  }

  @block.without(@leaf)
}
