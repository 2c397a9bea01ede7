import ./samples { flat_block, flaw, stepped_block }

// Rests until the blade has this tilt, and pushes until the crack has reached the column.
fn push_to(edit peel: Peel, column: Int, tilt: Tilt = :level) {
  peel.release()
  while peel.strain > 0 or peel.tilt() != tilt { peel.tick() }
  peel.press()
  while peel.split.reached < column { peel.tick() }
}

test "the coach says when to begin, to let go and to go on" {
  var peel = Peel(flat_block(), 8, 60)
  expect advise(peel, 8) == :begin
  push_to(edit peel, 10)
  expect advise(peel, 8) == :keep_pushing
  while peel.split.reached < 18 { peel.tick() }
  expect advise(peel, 8) == :let_go
  peel.release()
  expect advise(peel, 8) == :resume
}

test "the coach leads the crack round a flaw and back" {
  var peel = Peel(flat_block(flaws: [flaw(:garnet, 42, 43)]), 8, 60)
  push_to(edit peel, 15)
  expect advise(peel, 8) == :beware(:garnet)
  push_to(edit peel, 26)
  expect advise(peel, 8) == :dodge(:garnet, :down)
  push_to(edit peel, 33, tilt: :down)
  expect advise(peel, 8) == :pass_by
  push_to(edit peel, 34)
  expect advise(peel, 8) == :correct(:up)
}

test "the coach has the crack follow a step in the surface" {
  var peel = Peel(stepped_block(49), 8, 60)
  for column in [15, 30, 40] { push_to(edit peel, column) }
  expect thickness_ahead(peel.split) == 7 and advise(peel, 8) == :correct(:down)
}

test "the coach doesn't send the crack under the bottom of a block that's too thin" {
  var peel = Peel(Block { surface: sheet.Sheet.even(3) }, 8, 60)
  push_to(edit peel, 10)
  expect advise(peel, 8) == :keep_pushing
}

// The bubbles drop lanes 4 to 13, and then a trough in the surface follows just those lanes.
test "the thickness ahead is the main crack's own, and not measured from a surface beside it" {
  surface = sheet.Sheet.of((column, lane) => match lane {
    4..=13 if column >= 40 => 48
    17..=20 if column >= 40 => 51
    21..=22 if column >= 40 => 52
    else => 50
  })

  var peel = Peel(Block { surface, flaws: [flaw(:bubble, 42, 42)] }, 8, 60)
  for column in [15, 30, 45] { push_to(edit peel, column) }
  expect peel.split.leaf.across(44).count(thickness => thickness == 8) == 12
  expect thickness_ahead(peel.split) == 8 and advise(peel, 8) == :keep_pushing
}
