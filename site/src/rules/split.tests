import ./samples { flat_block, flaw, stepped_block }

fn run(block: Block, depth: Layers, rise_at: fn(Int) -> Int) -> Split {
  var split = Split(block, depth)
  while not split.is_over() { split.advance(rise_at(split.reached)) }
  split
}

test "a level crack in a flat block peels an even leaf, which is then gone from the block" {
  split = run(flat_block(), 8, _ => 0)
  expect split.leaf == Sheet.even(8)
  expect split.remainder().surface == Sheet.even(42)
}

test "a crack starts level under most of an uneven edge, and misses the lanes that are too low" {
  surface = Sheet.of((_, lane) => if lane < 3 { 60 } else if lane < 5 { 42 } else { 50 })
  expect run(Block { surface }, 8, _ => 0).leaf.across(0)[2..7] == [18, 0, 0, 8, 8]
}

test "a leaf is thinner past a step in the surface, unless the crack follows it" {
  straight = run(stepped_block(49), 8, _ => 0)
  expect straight.leaf.at(39, 0) == 8 and straight.leaf.at(40, 0) == 7
  expect straight.remainder().surface == Sheet.even(42)

  following = run(stepped_block(49), 8, column => if column == 40 { -1 } else { 0 })
  expect following.leaf == Sheet.even(8)
}

test "garnets throw their lanes up, and bubbles drop theirs, to the end of the leaf" {
  thrown = run(flat_block(flaws: [flaw(:garnet, 42, 42)]), 8, _ => 0)
  expect thrown.leaf.across(29).all(thickness => thickness == 8)
  expect thrown.leaf.across(119)[3..15] == [8, 7, 7, 6, 6, 5, 5, 6, 6, 7, 7, 8]

  dropped = run(flat_block(flaws: [flaw(:bubble, 41, 42)]), 8, _ => 0)
  expect dropped.leaf.across(30)[3..15] == [8, 10, 10, 11, 11, 12, 12, 11, 11, 10, 10, 8]
}

test "a crack that steps over a flaw loses only those columns" {
  block = flat_block(flaws: [flaw(:garnet, 42, 42)])
  split = run(block, 8, column => match column {
    30 => 1
    34 => -1
    else => 0
  })

  expect split.leaf == Sheet.of((column, _) => if 30 <= column <= 33 { 7 } else { 8 })
}

test "a flaw goes with the leaf that it's in, and one that's deeper stays" {
  block = flat_block(flaws: [flaw(:garnet, 44, 45), flaw(:bubble, 40, 41)])
  expect run(block, 8, _ => 0).remainder().flaws == [flaw(:bubble, 40, 41)]
}

test "a flaw that's partly in the leaf stays in the block, and throws the next crack" {
  block = flat_block(flaws: [flaw(:garnet, 41, 43)]).without(Sheet.even(8))
  expect block.flaws == [flaw(:garnet, 41, 43)]
  expect run(block, 1, _ => 0).leaf.across(30)[3..6] == [1, 0, 0]
}

test "a crack that comes out through the surface ends the leaf there" {
  split = run(stepped_block(42), 8, _ => 0)
  expect split.reached == 41
  expect split.leaf == Sheet.of((column, _) => if column < 40 { 8 } else { 0 })
}

test "a lane that has come out stays out, though the rest of the crack dives" {
  block = flat_block(flaws: [flaw(:garnet, 48, 48)])
  split = run(block, 2, column => if 60 <= column < 65 { -1 } else { 0 })
  expect split.leaf.across(119)[3..8] == [7, 6, 6, 0, 0]
}

test "a crack can't go under the bottom of the block" {
  split = run(Block { surface: Sheet.even(3) }, 8, _ => -1)
  expect split.leaf == Sheet.even(3) and split.remainder().thinnest() == 0
}
