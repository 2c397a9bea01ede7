// A crack on its way through a block. It crosses a column at a time, and has a height of its own in
// each lane, so a flaw can throw part of it and leave the rest alone.
import json { Json }
import ./block { Block, Flaw, reaches_under, thrown_to }
import ./sheet {
  Column, Lane, Layers, Sheet, area, columns, is_commonest, lanes, max_layers, point,
}

// The block stays whole until the leaf is lifted off, and `leaf` is what lies over the crack so
// far. `front` has the crack's height in each lane, or none where it has come out through the
// surface.
pub type Split {
  pub readonly block: Block,
  pub readonly leaf: Sheet,
  pub readonly front: List<Layers?>,
  pub readonly reached: Int,
}
  claim 0 <= @reached <= columns and @front.size == lanes
  // The leaf has only what the block had, and nothing that the crack has yet to reach.
  claim every at in 0..area { @leaf.points[at] <= @block.surface.points[at] }
  claim every at in @reached * lanes..area { @leaf.points[at] == 0 }

pub Split is Json

// Whether the crack has yet to open anything, and lies at one height in every lane. That's `depth`
// layers under most of the block's near edge, or at the bottom of a block that's thinner.
pub spec fn starts_level(split: Split, depth: Layers) -> Bool {
  near_edge = split.block.surface.across(0)
  split.reached == 0 and any edge in near_edge {
    is_commonest(edge, near_edge) and every lane in 0..lanes {
      split.front[lane] is some(height) and height == max(edge - depth, 0)
    }
  }
}

pub fn Split.new(take block: Block, depth: Layers) -> Split {
  claim result.block == block and starts_level(result, depth)

  edge = sheet.commonest(block.surface.across(0)) else panic("a sheet has lanes")
  height: Layers = max(edge - depth, 0)
  Split { block, leaf: Sheet.even(0), front: List.filled(lanes, some(height)), reached: 0 }
}

pub fn Split.is_over(self) -> Bool { @reached == columns or @front.all(height => height is none) }

// The column that opens next, or the last one once the crack has reached the end.
pub fn Split.next_column(self) -> Column { min(@reached, columns - 1) }

// Whether this crack has come just the way that an earlier one did, and at least as far.
pub fn Split.continues(self, earlier: Split) -> Bool {
  opened = earlier.reached * lanes
  @reached >= earlier.reached and @leaf.points[..opened] == earlier.leaf.points[..opened]
}

// The crack's height in each lane as it crossed this column, or its height now if it has yet to.
pub fn Split.heights_at(self, column: Column) -> List<Layers?> {
  if column >= @reached { return @front }
  List.filled_by(lanes, lane => {
    thickness = @leaf.at(column, lane)
    if thickness > 0 { some(@block.surface.at(column, lane) - thickness) } else { none }
  })
}

// Whether the crack went just where it should in a lane, when it was moved up by `rise` layers. It
// can't go under the bottom, a flaw that it meets throws it, and at the surface it's out for good.
pub spec fn moves_by(rise: Int, before: Split, after: Split, lane: Lane) -> Bool {
  height = before.front[lane] else return after.front[lane] is none
  if before.reached == columns { return after.front[lane] == height }
  surface = before.block.surface.at(before.reached, lane)
  aimed = max(height + rise, 0)
  if aimed >= surface { return after.front[lane] is none }
  landed = match before.block.flaws.first_where(flaw => flaw.blocks(before.reached, lane, aimed)) {
    some(flaw) => thrown_to(flaw, lane)
    none => aimed
  }

  match after.front[lane] {
    some(now) => now == landed and landed < surface
    none => landed >= surface
  }
}

// Whether the crack opened just one more column, after it was moved up by `rise` layers. The leaf
// gains just what's over the crack, and the part that was already open stays as it was.
pub spec fn opens_a_column(rise: Int, before: Split, after: Split) -> Bool {
  column = before.reached
  if after.reached != column + 1 or after.block != before.block { return false }
  (every lane in 0..lanes { moves_by(rise, before, after, lane) })
    and (every lane in 0..lanes {
      match after.front[lane] {
        some(height) => height + after.leaf.at(column, lane) == after.block.surface.at(column, lane)
        none => after.leaf.at(column, lane) == 0
      }
    })
    and every at in 0..column * lanes { after.leaf.points[at] == before.leaf.points[at] }
}

// Opens the next column, after moving the whole crack up by `rise` layers.
pub fn Split.advance(edit self, rise: Int) {
  proved require @reached < columns and -1 <= rise <= 1
  claim opens_a_column(rise, old self, self)

  for lane in 0..lanes {
    height = next_height(@block, @reached, lane, @front[lane], rise)
    @front[lane] = height
    @leaf.points[point(@reached, lane)] = over(@block.surface.at(@reached, lane), height)
  }

  @reached += 1
}

fn next_height(block: Block, column: Column, lane: Lane, from: Layers?, rise: Int) -> Layers? {
  surface = block.surface.at(column, lane)
  aimed = (try from + rise).clamp(0, max_layers)
  if aimed >= surface { return none }
  height = block.flaw_at(column, lane, aimed).map(flaw => flaw.deflect(lane)) else aimed
  if height < surface { height } else { none }
}

fn over(surface: Layers, crack: Layers?) -> Layers { surface - (crack else surface) }

// The flaw that a lane would meet in this column, if it went there from `rise` layers higher.
pub fn Split.flaw_in_lane(self, column: Column, lane: Lane, rise: Int) -> Flaw? {
  aimed = (try @front[lane] + rise).clamp(0, max_layers)
  if aimed < @block.surface.at(column, lane) { @block.flaw_at(column, lane, aimed) } else { none }
}

pub fn Split.flaw_in_the_way(self, column: Column, rise: Int) -> Flaw? {
  for lane in 0..lanes {
    if @flaw_in_lane(column, lane, rise) is some(flaw) { return flaw }
  }

  none
}

// The block as it will be once the leaf is lifted off.
pub fn Split.remainder(self) -> Block {
  claim every at in 0..area {
    result.surface.points[at] + @leaf.points[at] == @block.surface.points[at]
  }

  claim result.flaws == @block.flaws.filter(flaw => reaches_under(flaw, result.surface))

  @block.without(@leaf)
}
