import ./samples { dusk, own_design }
import ./sheet { columns }

test "a fresh block is thick enough for its whole lantern" (preset: Preset, number: u16) {
  expect cut_block(preset, number).thinnest() >= preset.panes().sum() + 10
}

test "flaws are inside the block, clear of its ends and of each other" (
  preset: Preset,
  number: u16,
) {
  block = cut_block(preset, number)
  thinnest = block.thinnest()
  for i, flaw in block.flaws {
    expect flaw.columns.first >= 20 and flaw.columns.last < columns and flaw.lanes.last < lanes
    expect flaw.heights.first > 0 and flaw.heights.last < thinnest
    for other in block.flaws[..i] {
      expect flaw.columns.first - other.columns.last > 6
        or flaw.heights.first - other.heights.last > 3
    }
  }
}

test "blocks differ, but each is always cut the same way" {
  expect cut_block(:tide, 1) == cut_block(:tide, 1)
  expect cut_block(:tide, 1) != cut_block(:tide, 2)
}

test "a design's block has 14 layers to spare at its near edge, but 110 at most" (
  difficulty: Preset,
  number: u16,
) {
  for (design, edge) in [
    (dusk, 55),
    (own_design(List.filled(4, [1])), 18),
    (own_design([[20], [20], [20], [20], [12, 15, 14]]), 109),
    (own_design(List.filled(8, [20])), 110),
  ] {
    expect cut_own_block(design, difficulty, number).surface.across(0).all(layers => layers == edge)
  }

  expect cut_block(:carnival, number).surface.at(0, 0) == 116
}

fn count_terraces(block: Block) -> Int {
  List
    .filled_by(columns - 1, column => column)
    .count(column => block.surface.at(column, 0) != block.surface.at(column + 1, 0))
}

test "a design's difficulty gives its terraces and flaws, and its block is no other lantern's" {
  blocks = Preset.all.map(difficulty => cut_own_block(dusk, difficulty, 1))
  expect blocks.map(count_terraces) == [0, 1, 2, 3, 3]
  expect blocks[0].flaws.size * 3 / 2 < blocks[4].flaws.size
  expect blocks[0] != cut_block(:ember, 1)
  expect blocks[0] != cut_own_block(Design { ..dusk, serial: 2 }, :ember, 1)
}
