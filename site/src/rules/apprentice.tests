import ./designs { Design }
import ./grade { grade }
import ./quarry { cut_block }

test "every lantern can be made from its first block, with three stars for each pane" {
  for design in Design.all {
    var block = cut_block(design, 1)
    for wanted in design.bands() {
      split = peel_leaf(block, wanted, 1)
      expect grade(split.leaf, wanted).stars() == 3
      block = split.remainder()
    }
  }
}

test "it pays to steer round flaws" {
  block = cut_block(:tide, 1)
  cobalt = Bands.even(8)
  expect grade(peel_leaf(block, cobalt, 0).leaf, cobalt).stars()
    < grade(peel_leaf(block, cobalt, 5).leaf, cobalt).stars()
}
