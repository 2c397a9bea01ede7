import ./grade { grade }
import ./peel { Peel, Tilt }
import ./samples { flat_block }

// Opens each column with a restart of its own, so that nothing slips. The columns that are listed,
// counting from 1, are opened downward.
fn leaf_for(wanted: Bands, downward: [Int]) -> Sheet {
  var peel = Peel(flat_block(), wanted.at(0), 2)
  for column in 1..=columns {
    tilt: Tilt = if downward.has(column) { :down } else { :level }
    while peel.aim() != tilt { peel.tick() }
    peel.press()
    peel.release()
  }

  peel.split.leaf
}

fn score(leaf: Sheet, wanted: Bands) -> (Int, Int) {
  earned = grade(leaf, wanted)
  (earned.true_color, earned.stars())
}

test "bands are of equal length, in order from the blade's end" (wanted: Bands) {
  expected = wanted.layers.flat_map(band => List.filled(120 / wanted.layers.size, band))
  expect List.filled_by(columns, column => wanted.at(column)) == expected
}

test "a leaf scores by how near to each band its restarts come" {
  wanted = Bands { layers: [11, 12, 13] }
  expect score(leaf_for(wanted, [41, 81]), wanted) == (100, 3)
  expect score(leaf_for(wanted, [45, 85]), wanted) == (93, 3)
  expect leaf_for(wanted, []) == Sheet.even(11) and score(Sheet.even(11), wanted) == (33, 0)
}

test "a step of three layers takes three restarts, and costs two columns" {
  wanted = Bands { layers: [8, 11] }
  expect score(leaf_for(wanted, [61, 62, 63]), wanted) == (98, 3)
}

test "holding from start to end slips too fast for five falling bands" {
  wanted = Bands { layers: [12, 11, 10, 9, 8] }
  var peel = Peel(flat_block(), wanted.at(0), 60)
  peel.press()
  while not peel.split.is_over() { peel.tick() }
  for column in 0..columns {
    expect peel.split.leaf.at(column, 0) == if column < 24 { 12 } else { 11 - (column - 24) / 10 }
  }

  expect score(peel.split.leaf, wanted) == (28, 0)
}
