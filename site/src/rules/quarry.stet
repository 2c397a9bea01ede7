// Cuts fresh blocks. A lantern's first block is the same for everyone, and so is its second.
import random { Rng }
import ./block { Block, Flaw, FlawKind, Span }
import ./design { Design }
import ./presets { Preset }
import ./sheet { Sheet, lanes }

// A block has this many layers more than its lantern needs.
const spare_layers = 14
const thickest_own_block = 110

// Flaws stand in stacks along the block, far enough apart that there's always a way between them.
const stack_columns = [20, 36, 52, 68, 84, 100]
const fewest_clear_layers = 3

data Terrace { column: Int, rise: Int }

pub fn cut_block(preset: Preset, number: Int) -> Block {
  var rng = random.stream(Int(preset), number)
  cut(edit rng, preset, preset.panes().sum() + spare_layers)
}

// Each design has a seam of its own in the quarry, after those of the five lanterns.
pub fn cut_own_block(design: Design, difficulty: Preset, number: Int) -> Block {
  var rng = random.stream(Preset.all.size + design.serial, number)
  needed = design.panes.sum(bands => bands.thickest())
  cut(edit rng, difficulty, min(needed + spare_layers, thickest_own_block))
}

fn cut(edit rng: Rng, preset: Preset, edge: Int) -> Block {
  terraces = lay_terraces(edit rng, preset.terraces)
  surface = Sheet.of((column, _) => {
    edge + terraces.sum(terrace => if column >= terrace.column { terrace.rise } else { 0 })
  })

  var flaws = List<Flaw>()
  for column in stack_columns {
    flaws.append(stack_flaws(edit rng, column, edge - preset.terraces, preset.clear_layers))
  }

  Block { surface, flaws }
}

// Each terrace lies in a gap between two stacks of flaws.
fn lay_terraces(edit rng: Rng, count: Size) -> List<Terrace> {
  var terraces = List<Terrace>()
  for column in rng.sample(stack_columns[..5], count) {
    terraces.push(Terrace { column: column + 13, rise: if rng.chance(0.5) { 1 } else { -1 } })
  }

  terraces
}

fn stack_flaws(edit rng: Rng, column: Int, ceiling: Int, clear_layers: Int) -> List<Flaw> {
  var flaws = List<Flaw>(), height = 2 + rng.below(clear_layers)
  while height + 2 < ceiling {
    flaw = grow_flaw(edit rng, column + rng.below(7), height)
    gap = fewest_clear_layers + rng.below(2 * (clear_layers - fewest_clear_layers) + 1)
    height = flaw.heights.last + 1 + gap
    flaws.push(flaw)
  }

  flaws
}

fn grow_flaw(edit rng: Rng, column: Int, height: Int) -> Flaw {
  width = 11 + rng.below(5)
  lane = rng.below(lanes - width + 1)
  Flaw {
    kind: if rng.chance(0.5) { FlawKind.garnet } else { :bubble },
    columns: Span { first: column, last: column + 3 },
    lanes: Span { first: lane, last: lane + width - 1 },
    heights: Span { first: height, last: height + rng.below(2) },
  }
}
