import ./grade { grade }
import ./presets { Preset }
import ./quarry { cut_block }

test "every lantern can be made from its first block, with three stars for each pane" {
  for preset in Preset.all {
    var block = cut_block(preset, 1)
    for wanted in preset.bands() {
      split = peel_leaf(block, wanted, 1)
      expect grade(split.leaf, wanted).stars() == 3
      block = split.remainder()
    }
  }
}

test "it pays to steer round flaws" {
  block = cut_block(:tide, 1)
  cobalt = Bands.even(8)
  expect grade(peel_leaf(block, cobalt, 0).leaf, cobalt).stars()
    < grade(peel_leaf(block, cobalt, 5).leaf, cobalt).stars()
}
