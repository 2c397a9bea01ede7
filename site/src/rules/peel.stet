// The blade at work on one leaf. Time passes in ticks, so a peel goes the same way on any screen.
import json { Json }
import ./block { Block, FlawKind }
import ./sheet { Column, Layers, lanes }
import ./split { Split, opens_a_column, starts_level }

pub const tick_ms = 10
pub const ticks_per_column = 7

// Strain grows by one for each tick of pushing.
pub const breaking_strain = 170
const strain_after_a_slip = 100
const easing_per_tick = 2

pub type Strain = Int where 0 <= it <= breaking_strain

// How many ticks the blade spends at each tilt.
pub type Beat = Int where it > 0

pub table Tilt | rise: Int {
  up           | 1
  level        | 0
  down         | -1
}

Tilt is Json

const rocking: [Tilt; 4] = [:level, :up, :level, :down]

// Why the crack changed layers.
pub type Cause = steered(Tilt) | slipped | struck(FlawKind)
Cause is Json

pub data Mark { column: Column, cause: Cause }
Mark is Json

// What's saved of a leaf that's under way. The blade isn't, since time away from it is a pause.
pub data Progress { split: Split, marks: List<Mark> }
Progress is Json

pub type Peel {
  pub readonly split: Split,
  pub readonly beat: Beat,
  pub readonly is_pushing: Bool = false,
  pub readonly strain: Strain = 0,
  pub readonly marks: List<Mark> = [],
  // The ticks since the peel was set up, and those spent pushing since the crack last advanced.
  pub readonly clock: Int = 0,
  pub readonly travel: Int = 0,
}
  claim @clock >= 0 and 0 <= @travel < ticks_per_column

pub fn Peel.new(take block: Block, depth: Layers, beat: Beat) -> Peel {
  claim result.split.block == block and starts_level(result.split, depth)
  claim result.beat == beat and result.strain == 0 and not result.is_pushing

  Peel { split: Split(block, depth), beat }
}

pub fn Peel.resume(progress: Progress, beat: Beat) -> Peel {
  Peel { split: progress.split, marks: progress.marks, beat }
}

pub fn Peel.progress(self) -> Progress { Progress { split: @split, marks: @marks } }

pub fn Peel.has_begun(self) -> Bool { @split.reached > 0 }

// How far the crack has run, in columns, for drawing it smoothly between one and the next.
pub fn Peel.tip(self) -> F64 {
  if @split.is_over() or not @has_begun() { return F64(@split.reached) }
  F64(@split.reached - 1) + F64(@travel + 1) / F64(ticks_per_column)
}

pub fn Peel.tilt(self) -> Tilt {
  claim result.rise == [0, 1, 0, -1][@clock / @beat % 4]

  rocking[@clock / @beat % 4]
}

// Where a push would send the crack now. The first one only seats the blade, so it's always true.
pub fn Peel.aim(self) -> Tilt {
  claim result == if @split.reached == 0 { Tilt.level } else { @tilt() }

  if @has_begun() { @tilt() } else { :level }
}

// Starts a push, which opens a column at once, in the direction that the blade is pointing.
pub fn Peel.press(edit self) {
  spec is_ignored = old (@is_pushing or @split.is_over())
  claim if is_ignored { identical(self, old self) }
  claim if not is_ignored {
    @is_pushing and opens_a_column((old @aim()).rise, old @split, @split)
  }

  // That column costs as much strain as one that's pushed through, and the next is a whole way off.
  claim if not is_ignored {
    @strain == min(old @strain + ticks_per_column, breaking_strain) and @travel == 0
  }

  claim @clock == old @clock and @beat == old @beat

  if @is_pushing or @split.is_over() { return }
  aim = @aim()
  if aim != :level { @mark(:steered(aim)) }
  @is_pushing = true
  @strain = min(@strain + ticks_per_column, breaking_strain)
  @advance(aim.rise)
}

pub fn Peel.release(edit self) {
  claim identical(self, Peel { ..old self, is_pushing: false })

  @is_pushing = false
}

pub fn Peel.tick(edit self) {
  spec is_working = old (@is_pushing and not @split.is_over())
  spec is_column_due = is_working and old @travel + 1 == ticks_per_column
  spec is_full = old @strain + 1 >= breaking_strain
  claim @clock == old @clock + 1 and @beat == old @beat and @is_pushing == old @is_pushing

  // While the blade rests, the crack stays where it is and the strain eases.
  claim if not is_working {
    identical(@split, old @split)
      and @travel == old @travel
      and @strain == max(old @strain - easing_per_tick, 0)
  }

  // While it's pushed, each tick brings the next column nearer and adds to the strain.
  claim if is_working and not is_column_due {
    identical(@split, old @split)
      and @travel == old @travel + 1
      and @strain == min(old @strain + 1, breaking_strain)
  }

  // The crack keeps its layer however the blade rocks, until the strain is full.
  claim if is_column_due and not is_full {
    opens_a_column(0, old @split, @split) and @travel == 0 and @strain == old @strain + 1
  }

  claim if is_column_due and is_full {
    opens_a_column(1, old @split, @split) and @travel == 0 and @strain == strain_after_a_slip
  }

  @clock += 1
  if not @is_pushing or @split.is_over() {
    @strain = max(@strain - easing_per_tick, 0)
    return
  }

  @strain = min(@strain + 1, breaking_strain)
  if @travel + 1 < ticks_per_column {
    @travel += 1
  } else if @strain < breaking_strain {
    @advance(0)
  } else {
    // An overbent leaf relieves itself by shedding a layer, so a slip is always upward.
    @mark(:slipped)
    @strain = strain_after_a_slip
    @advance(1)
  }
}

fn Peel.advance(edit self, rise: Int) {
  proved require @split.reached < sheet.columns and -1 <= rise <= 1

  // A lane that ends up over where it was aimed is put down to garnets, and under it to bubbles.
  claim every lane in 0..lanes {
    if (old @split).front[lane] is some(from) and @split.front[lane] is some(to) {
      aimed = max(from + rise, 0)
      kind = if to > aimed { FlawKind.garnet } else { :bubble }
      to == aimed or @marks.has(Mark { column: (old @split).reached, cause: :struck(kind) })
    }
  }

  for lane in 0..lanes {
    invariant every done in 0..lane {
      if @split.flaw_in_lane(@split.reached, done, rise) is some(met) {
        @marks.has(Mark { column: @split.reached, cause: :struck(met.kind) })
      }
    }

    flaw = @split.flaw_in_lane(@split.reached, lane, rise) else continue
    @mark(:struck(flaw.kind))
  }

  @travel = 0
  @split.advance(rise)
}

fn Peel.mark(edit self, cause: Cause) {
  mark = Mark { column: @split.reached, cause }
  if not @marks.has(mark) { @marks.push(mark) }
}
