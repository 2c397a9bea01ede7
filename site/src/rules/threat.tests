import ./samples { flat_block, flaw }

test "a flaw's threat depends on how many layers it is from the crack" {
  split = Split(flat_block(), 8)
  threats = [40, 41, 42, 43, 44].map(height => threat_of(flaw(:garnet, height, height), split))
  expect threats == [:clear, :near, :in_the_way, :near, :clear]
}

test "a flaw that has been passed is no threat" {
  var split = Split(flat_block(), 8)
  for _ in 0..34 { split.advance(0) }
  expect threat_of(flaw(:garnet, 42, 42), split) == :clear
}
