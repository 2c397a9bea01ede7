// A block of mica, and the flaws in it. Heights are counted in layers from the bottom, so a crack
// at height 40 has 40 layers under it.
import json { Json }
import ./sheet { Column, Lane, Layers, Sheet, area, max_layers }

pub type FlawKind = garnet | bubble
FlawKind is Json

// A run of whole numbers that includes both of its ends.
pub data Span { first: Layers, last: Layers } where first <= last
Span is Json

pub fn Span.has(self, number: Int) -> Bool { @first <= number <= @last }

// A row of garnets or bubbles, which blocks the way at some heights in some of the lanes.
pub data Flaw { kind: FlawKind, columns: Span, lanes: Span, heights: Span }
Flaw is Json

pub fn Flaw.blocks(self, column: Int, lane: Int, height: Int) -> Bool {
  // The crack's claims let off whatever a flaw blocks, so that has to be its own extent and no
  // more.
  claim result
    == (@columns.first <= column <= @columns.last
      and @lanes.first <= lane <= @lanes.last
      and @heights.first <= height <= @heights.last)

  @columns.has(column) and @lanes.has(lane) and @heights.has(height)
}

// A flaw throws the crack one layer clear of itself in the two lanes at either edge, two in the
// next two, and three in the middle. Garnets throw it up and bubbles drop it.
pub spec fn thrown_to(flaw: Flaw, lane: Lane) -> Int {
  clearance = if flaw.lanes.first + 4 <= lane <= flaw.lanes.last - 4 {
    3
  } else if flaw.lanes.first + 2 <= lane <= flaw.lanes.last - 2 {
    2
  } else {
    1
  }

  match flaw.kind {
    :garnet => min(flaw.heights.last + clearance, max_layers)
    :bubble => max(flaw.heights.first - clearance, 0)
  }
}

// The height at which a crack leaves this flaw.
pub fn Flaw.deflect(self, lane: Lane) -> Layers {
  claim result == thrown_to(self, lane)

  // It's never left inside the flaw, unless there's no layer beyond it to go to.
  claim not @heights.has(result) or result == 0 or result == max_layers

  from_edge = min(lane - @lanes.first, @lanes.last - lane)
  distance = 1 + from_edge.clamp(0, 4) / 2
  match @kind {
    :garnet => min(@heights.last + distance, max_layers)
    :bubble => max(@heights.first - distance, 0)
  }
}

pub data Block { surface: Sheet, flaws: List<Flaw> = [] }
Block is Json

pub fn Block.flaw_at(self, column: Column, lane: Lane, height: Layers) -> Flaw? {
  claim (result is none) == every flaw in @flaws { not flaw.blocks(column, lane, height) }

  @flaws.first_where(flaw => flaw.blocks(column, lane, height))
}

// Whether a crack could still meet the flaw, at some point under this surface.
pub spec fn reaches_under(flaw: Flaw, surface: Sheet) -> Bool {
  any column in 0..sheet.columns {
    any lane in 0..sheet.lanes {
      any height in 0..surface.at(column, lane) { flaw.blocks(column, lane, height) }
    }
  }
}

// What's left once a leaf has been lifted off.
pub fn Block.without(self, leaf: Sheet) -> Block {
  proved require every at in 0..area { leaf.points[at] <= @surface.points[at] }
  claim every at in 0..area {
    result.surface.points[at] + leaf.points[at] == @surface.points[at]
  }

  // A flaw stays for as long as any of it is in the block, and no new one appears.
  claim result.flaws == @flaws.filter(flaw => reaches_under(flaw, result.surface))

  surface = Sheet { points: List.filled_by(area, at => @surface.points[at] - leaf.points[at]) }
  Block { surface, flaws: @flaws.filter(flaw => is_buried(flaw, surface)) }
}

// A flaw goes with the leaf, unless some of it is still under the surface.
fn is_buried(flaw: Flaw, surface: Sheet) -> Bool {
  claim result == reaches_under(flaw, surface)

  for column in flaw.columns.first..min(flaw.columns.last + 1, sheet.columns) {
    for lane in flaw.lanes.first..min(flaw.lanes.last + 1, sheet.lanes) {
      prove flaw.blocks(column, lane, flaw.heights.first)
      if flaw.heights.first < surface.at(column, lane) { return true }
    }
  }

  false
}

// The thickest leaf that could be peeled from end to end.
pub fn Block.thinnest(self) -> Layers { @surface.points.min() else panic("a sheet has points") }
