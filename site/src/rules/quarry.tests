import ./sheet { columns }

test "a fresh block is thick enough for its whole lantern" (design: Design, number: u16) {
  expect cut_block(design, number).thinnest() >= design.panes().sum() + 10
}

test "flaws are inside the block, clear of its ends and of each other" (
  design: Design,
  number: u16,
) {
  block = cut_block(design, number)
  thinnest = block.thinnest()
  for i, flaw in block.flaws {
    expect flaw.columns.first >= 20 and flaw.columns.last < columns and flaw.lanes.last < lanes
    expect flaw.heights.first > 0 and flaw.heights.last < thinnest
    for other in block.flaws[..i] {
      expect flaw.columns.first - other.columns.last > 6
        or flaw.heights.first - other.heights.last > 3
    }
  }
}

test "blocks differ, but each is always cut the same way" {
  expect cut_block(:tide, 1) == cut_block(:tide, 1)
  expect cut_block(:tide, 1) != cut_block(:tide, 2)
}
