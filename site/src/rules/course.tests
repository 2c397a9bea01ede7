import ./samples { flat_block, flaw, stepped_block }

const cobalt = Bands.even(8)

// Rests until the blade has this tilt, and pushes until the crack has reached the column.
fn push_to(edit peel: Peel, column: Int, tilt: Tilt = :level) {
  peel.release()
  while peel.strain > 0 or peel.tilt() != tilt { peel.tick() }
  peel.press()
  while peel.split.reached < column { peel.tick() }
}

test "the coach says when to begin, to let go and to go on" {
  var peel = Peel(flat_block(), 8, 60)
  expect advise(peel, cobalt) == :begin
  push_to(edit peel, 10)
  expect advise(peel, cobalt) == :keep_pushing
  while peel.split.reached < 18 { peel.tick() }
  expect advise(peel, cobalt) == :let_go
  peel.release()
  expect advise(peel, cobalt) == :resume
}

test "the coach leads the crack round a flaw and back" {
  var peel = Peel(flat_block(flaws: [flaw(:garnet, 42, 43)]), 8, 60)
  push_to(edit peel, 15)
  expect advise(peel, cobalt) == :beware(:garnet)
  push_to(edit peel, 26)
  expect advise(peel, cobalt) == :dodge(:garnet, :down)
  push_to(edit peel, 33, tilt: :down)
  expect advise(peel, cobalt) == :pass_by
  push_to(edit peel, 34)
  expect advise(peel, cobalt) == :correct(:up)
}

test "the coach has the crack follow a step in the surface" {
  var peel = Peel(stepped_block(49), 8, 60)
  for column in [15, 30, 40] { push_to(edit peel, column) }
  expect thickness_ahead(peel.split) == 7 and advise(peel, cobalt) == :correct(:down)
}

test "the coach doesn't send the crack under the bottom of a block that's too thin" {
  var peel = Peel(Block { surface: sheet.Sheet.even(3) }, 8, 60)
  push_to(edit peel, 10)
  expect advise(peel, cobalt) == :keep_pushing
}

// The bubbles drop lanes 4 to 13, and then a trough in the surface follows just those lanes.
test "the thickness ahead is the main crack's own, and not measured from a surface beside it" {
  surface = sheet.Sheet.of((column, lane) => match lane {
    4..=13 if column >= 40 => 48
    17..=20 if column >= 40 => 51
    21..=22 if column >= 40 => 52
    else => 50
  })

  var peel = Peel(Block { surface, flaws: [flaw(:bubble, 42, 42)] }, 8, 60)
  for column in [15, 30, 45] { push_to(edit peel, column) }
  expect peel.split.leaf.across(44).count(thickness => thickness == 8) == 12
  expect thickness_ahead(peel.split) == 8 and advise(peel, cobalt) == :keep_pushing
}

test "the coach warns of a coming band, and asks for it once its first column is next" {
  wanted = Bands { layers: [8, 11] }
  var peel = Peel(flat_block(), 8, 60)
  for column in [15, 30, 45, 47] { push_to(edit peel, column) }
  expect advise(peel, wanted) == :keep_pushing
  for column in [48, 59] {
    push_to(edit peel, column)
    expect advise(peel, wanted) == :band_coming(11, change: 3)
  }

  push_to(edit peel, 60)
  peel.release()
  for column in [61, 62, 63] {
    expect advise(peel, wanted) == :correct(:down)
    push_to(edit peel, column, tilt: :down)
  }

  expect advise(peel, wanted) == :keep_pushing
}

test "the coach says nothing of a band that has the same color, or of the leaf's end" {
  var peel = Peel(flat_block(), 8, 60)
  for column in 10..=110 by 5 {
    push_to(edit peel, column)
    expect advise(peel, Bands { layers: [8, 8] }) == :keep_pushing
  }
}

// The garnets begin at column 30. The second band begins at column 24 of five, and 30 of four.
test "the coach warns of whichever comes first, a band or a flaw" {
  var peel = Peel(flat_block(flaws: [flaw(:garnet, 42, 43)]), 8, 60)
  for column in [10, 20] { push_to(edit peel, column) }
  expect advise(peel, Bands { layers: [8, 6, 6, 6, 6] }) == :band_coming(6, change: -2)
  expect advise(peel, Bands { layers: [8, 6, 6] }) == :beware(:garnet)
}
