import ./block { Flaw, Span }
import ./samples { flat_block, flaw }
import ./sheet { Sheet }

fn pass(edit peel: Peel, ticks: Int) {
  for _ in 0..ticks { peel.tick() }
}

fn push(edit peel: Peel, ticks: Int) {
  peel.press()
  pass(edit peel, ticks)
  peel.release()
}

fn rest_until(edit peel: Peel, tilt: Tilt) {
  while peel.strain > 0 or peel.tilt() != tilt { peel.tick() }
}

test "the blade rocks level, up, level and down, a beat at a time" {
  var peel = Peel(flat_block(), 8, 60), tilts = List<Tilt>()
  for _ in 0..5 {
    tilts.push(peel.tilt())
    pass(edit peel, 59)
    expect peel.tilt() == tilts.last()
    peel.tick()
  }

  expect tilts == [:level, :up, :level, :down, :level]
}

test "the first push goes in at the chosen depth, whatever the tilt" (tilt: Tilt) {
  var peel = Peel(flat_block(), 8, 60)
  rest_until(edit peel, tilt)
  push(edit peel, 70)
  expect peel.split.reached == 11 and peel.split.leaf.at(10, 0) == 8 and peel.marks.is_empty()
}

test "a restart on an upward rock thins the leaf, and one on a downward rock thickens it" {
  var peel = Peel(flat_block(), 8, 60), thicknesses = List<Int>()
  for tilt in [Tilt.level, :up, :up, :level, :down] {
    rest_until(edit peel, tilt)
    push(edit peel, 100)
    thicknesses.push(peel.split.leaf.at(peel.split.reached - 1, 0))
  }

  expect thicknesses == [8, 7, 6, 6, 7]
  expect peel.marks.map(mark => mark.column) == [15, 30, 60]
}

test "short pushes on the level peel a perfect leaf" {
  var peel = Peel(flat_block(), 8, 60)
  while not peel.split.is_over() {
    rest_until(edit peel, :level)
    push(edit peel, 150)
  }

  expect peel.split.leaf == Sheet.even(8)
}

test "a push that never pauses slips a layer at a time, until the leaf tears off" {
  var peel = Peel(flat_block(), 3, 60)
  push(edit peel, 2000)
  expect peel.marks == [24, 34, 44].map(column => Mark { column, cause: :slipped })
  expect [23, 24, 34, 44].map(column => peel.split.leaf.at(column, 0)) == [3, 2, 1, 0]
  expect peel.split.is_over() and peel.split.reached == 45
}

test "a press costs 7 of strain and a tick of pushing 1, and a tick of rest eases 2" {
  var peel = Peel(flat_block(), 8, 60)
  push(edit peel, 0)
  expect peel.strain == 7
  push(edit peel, 30)
  expect peel.strain == 44
  pass(edit peel, 10)
  expect peel.strain == 24
}

test "full strain slips the crack at the next column, unless the blade is let go first" {
  var peel = Peel(flat_block(), 8, 60)
  peel.press()
  pass(edit peel, 167)
  expect peel.strain == breaking_strain and peel.marks.is_empty()

  var rested = copy peel
  rested.release()
  pass(edit rested, 1)
  expect rested.strain == 168 and rested.split == peel.split

  pass(edit peel, 1)
  expect peel.strain == 100 and peel.split.leaf.at(24, 0) == 7
}

test "a flaw is marked once, though it takes several columns to pass" {
  var peel = Peel(flat_block(flaws: [flaw(:garnet, 42, 42)]), 8, 60)
  for _ in 0..3 {
    rest_until(edit peel, :level)
    push(edit peel, 100)
  }

  expect peel.marks == [Mark { column: 30, cause: :struck(:garnet) }]
}

type Move = press | release | wait(u8)

test "however it's played, every step in a leaf has its mark" (moves: List<Move>) {
  var peel = Peel(flat_block(flaws: [flaw(:garnet, 42, 43), flaw(:bubble, 38, 39)]), 8, 40)
  for move in moves {
    match move {
      :press => peel.press()
      :release => peel.release()
      :wait(ticks) => pass(edit peel, ticks)
    }
  }

  leaf = peel.split.leaf
  for column in 1..peel.split.reached {
    if leaf.across(column) == leaf.across(column - 1) { continue }
    expect peel.marks.any(mark => mark.column == column)
  }
}

// Bubbles drop lanes 4 and 5 to height 41. Then those and the rest each meet a flaw in one column.
test "two kinds of flaw that throw the crack in one column are both marked" {
  (later, all_lanes) = (Span { first: 50, last: 53 }, Span { first: 0, last: 23 })
  flaws = [
    Flaw { ..flaw(:bubble, 42, 42), lanes: Span { first: 4, last: 5 } },
    Flaw { ..flaw(:garnet, 42, 42), columns: later, lanes: all_lanes },
    Flaw { ..flaw(:bubble, 41, 41), columns: later },
  ]

  var peel = Peel(flat_block(flaws: flaws), 8, 60)
  for _ in 0..51 { push(edit peel, 0) }
  expect peel.split.leaf.across(50)[3..6] == [6, 10, 10]
  expect peel.marks.filter(mark => mark.column == 50).map(mark => mark.cause)
    == [:struck(:garnet), :struck(:bubble)]
}
