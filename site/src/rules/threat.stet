// Which flaws the player has to be shown. The view from above draws all but those that are clear.
import ./block { Flaw }
import ./sheet { columns, lanes }
import ./split { Split }

// The crack is headed for the flaw, is one layer from that, or is clear of it.
pub type Threat = in_the_way | near | clear

// Whether the crack could meet the flaw in so many columns, going straight on or after one restart
// or slip.
pub spec fn could_meet(flaw: Flaw, split: Split, distance: Size) -> Bool {
  any lane in 0..lanes {
    any column in split.reached..min(split.reached + distance, columns) {
      any rise in -1..=1 {
        split.front[lane] is some(height) and flaw.blocks(column, lane, max(height + rise, 0))
      }
    }
  }
}

pub fn threat_of(flaw: Flaw, split: Split) -> Threat {
  // No flaw that a push or a slip could take the crack into is ever hidden.
  claim if could_meet(flaw, split, columns) { result != :clear }

  if flaw.columns.last < split.reached { return :clear }
  if is_within(0, flaw, split) { return :in_the_way }
  if is_within(1, flaw, split) { :near } else { :clear }
}

// Whether some lane of the crack is within so many layers of the flaw.
fn is_within(layers: Int, flaw: Flaw, split: Split) -> Bool {
  for lane in 0..lanes {
    height = split.front[lane] else continue
    is_level = flaw.heights.first - layers <= height <= flaw.heights.last + layers
    if is_level and flaw.lanes.has(lane) { return true }
  }

  false
}
