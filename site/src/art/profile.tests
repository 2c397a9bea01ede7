import ../rules/samples { flat_block, flaw, stepped_block }

fn opened(take split: Split, count: Int, rise: Int) -> Split {
  for _ in 0..count { split.advance(rise) }
  split
}

test "the side view follows the part of the crack that a flaw left alone" {
  profile = profile_of(opened(Split(flat_block(flaws: [flaw(:bubble, 42, 42)]), 8), 40, 0))
  expect profile[39] == Slice { surface: 50, ridge: 50, leaf: 8, floor: 42 }
  expect profile[40] == Slice { surface: 50, ridge: 50, leaf: 0, floor: 50 }
}

test "the camera keeps a diving crack and a high cliff in view" {
  camera = framing(opened(Split(stepped_block(70), 8), 41, -1), 8)
  expect camera.bottom < 1.0 and camera.top > 70.0
}
