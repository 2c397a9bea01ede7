// Works out where the crack ought to go, and what to tell the player about it.
import ./bands { Band, Bands }
import ./block { Block, Flaw, FlawKind }
import ./peel { Peel, Tilt, breaking_strain }
import ./sheet { Column, Lane, Layers, columns, commonest, lanes }
import ./split { Split }

// The coach warns of a flaw this many columns ahead, and says to steer when it's within the second.
const warning_distance = 16
const steering_distance = 7

// It warns of a band this many columns ahead, which is half the length of the shortest.
const band_warning_distance = 12

pub const warning_strain = breaking_strain * 7 / 10

// The height of the block's surface in most of this column's lanes.
pub fn surface_height(block: Block, column: Column) -> Layers {
  commonest(block.surface.across(column)) else panic("a sheet has lanes")
}

// The height of the crack's tip in most of the lanes that it's still in.
pub fn tip_height(split: Split) -> Layers? { commonest(split.front.filter_map(height => height)) }

// The lane that stands for a whole column, given the crack's height in each. Of the lanes at its
// commonest height, it's one with the commonest surface. A figure that's taken from one lane can't
// mix this part of the crack with the surface over another.
pub fn main_lane(block: Block, column: Column, heights: [Layers?]) -> Lane {
  require heights.size == lanes
  claim heights[result] == commonest(heights.filter_map(height => height))

  main_height = commonest(heights.filter_map(height => height))
  main_lanes = List.filled_by(lanes, lane => lane).filter(lane => heights[lane] == main_height)
  surface = commonest(main_lanes.map(lane => block.surface.at(column, lane)))
  main_lanes.first_where(lane => block.surface.at(column, lane) == surface)
    else panic("some lane has the commonest height")
}

// How thick the leaf will be in the next column, after a push at this tilt that meets no flaw.
pub fn thickness_ahead(split: Split, tilt: Tilt = :level) -> Layers {
  // It's a thickness that the leaf will really have, in a lane where the crack's tip is drawn.
  claim if tip_height(split) is some(tip) {
    any lane in 0..lanes {
      surface = split.block.surface.at(min(split.reached, columns - 1), lane)
      split.front[lane] == tip and result == max(surface - max(tip + tilt.rise, 0), 0)
    }
  }

  tip = tip_height(split) else return 0
  column = split.next_column()
  surface = split.block.surface.at(column, main_lane(split.block, column, split.front))
  max(surface - max(tip + tilt.rise, 0), 0)
}

// The nearest flaw that the crack would meet in so many columns, after one push at this tilt.
pub fn flaw_ahead(split: Split, tilt: Tilt, distance: Int) -> Flaw? {
  for column in split.reached..min(split.reached + distance, columns) {
    if split.flaw_in_the_way(column, tilt.rise) is some(flaw) { return flaw }
  }

  none
}

// The tilt that comes nearest to the wanted thickness, and meets no flaw in so many columns.
pub fn best_tilt(split: Split, wanted: Layers, distance: Int) -> Tilt {
  thickness = thickness_ahead(split)
  tip = tip_height(split) else return :level
  best = Tilt.all.min_by(tilt => {
    leaves_block = thickness - tilt.rise <= 0 or tip + tilt.rise < 0
    meets_flaw = flaw_ahead(split, tilt, distance) is not none
    (leaves_block, meets_flaw, (thickness - tilt.rise - wanted).abs(), tilt != :level)
  })

  best else :level
}

// The tilt that the coach would restart at, going by the band of the next column to open.
pub fn advised_tilt(split: Split, wanted: Bands) -> Tilt {
  best_tilt(split, wanted.at(split.next_column()), steering_distance)
}

// The column at which the next band begins, if that's soon and its color is a new one.
fn band_ahead(split: Split, wanted: Bands) -> Column? {
  here = split.next_column()
  start = try Column.of((wanted.index_at(here) + 1) * wanted.length())
  is_news = start - here <= band_warning_distance and wanted.at(start) != wanted.at(here)
  if is_news { start } else { none }
}

// How many layers the dashed line drops as it enters a column that the crack has yet to reach. It
// follows the steps in the block's surface, as well as those between bands.
fn drop_at(split: Split, wanted: Bands, column: Column) -> Int {
  require column > split.reached

  guide_height(split, wanted, column - 1) - guide_height(split, wanted, column)
}

fn guide_height(split: Split, wanted: Bands, column: Column) -> Int {
  split.block.surface.at(column, main_lane(split.block, column, split.front)) - wanted.at(column)
}

// A coming band's `change` is how many layers the dashed line drops where that band begins.
pub type Advice =
  | begin
  | let_go
  | beware(FlawKind)
  | dodge(FlawKind, Tilt)
  | pass_by
  | band_coming(Band, change: Int)
  | correct(Tilt)
  | keep_pushing
  | resume

pub fn advise(peel: Peel, wanted: Bands) -> Advice {
  if not peel.has_begun() { return :begin }
  if peel.is_pushing and peel.strain >= warning_strain { return :let_go }
  split = peel.split
  tilt = advised_tilt(split, wanted)
  if tilt != :level {
    flaw = flaw_ahead(split, :level, steering_distance) else return :correct(tilt)
    return :dodge(flaw.kind, tilt)
  }

  if band_ahead(split, wanted) is some(start)
      and flaw_ahead(split, :level, start - split.reached) is none {
    return :band_coming(wanted.at(start), change: drop_at(split, wanted, start))
  }

  if flaw_ahead(split, :level, warning_distance) is some(flaw) { return :beware(flaw.kind) }
  if best_tilt(split, wanted.at(split.next_column()), 0) != :level { return :pass_by }
  if peel.is_pushing { :keep_pushing } else { :resume }
}
