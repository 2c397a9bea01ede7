import ../rules/course { advised_tilt, tip_height }
import ../rules/draft { Draft }
import ../rules/peel { Progress }
import ../rules/presets { Preset }
import ../rules/quarry { cut_block, cut_own_block }
import ../rules/samples { flat_block, flaw, stepped_block }

const cobalt = Bands.even(8)

fn opened(take split: Split, count: Int, rise: Int) -> Split {
  for _ in 0..count { split.advance(rise) }
  split
}

test "the side view follows the part of the crack that a flaw left alone" {
  profile = profile_of(opened(Split(flat_block(flaws: [flaw(:bubble, 42, 42)]), 8), 40, 0))
  expect profile[39] == Slice { surface: 50, ridge: 50, leaf: 8, floor: 42 }
  expect profile[40] == Slice { surface: 50, ridge: 50, leaf: 0, floor: 50 }
}

test "the camera keeps a diving crack and a high cliff in view" {
  camera = framing(opened(Split(stepped_block(70), 8), 41, -1), cobalt)
  expect camera.bottom < 1.0 and camera.top > 70.0
}

// Bubbles drop some lanes far under the rest. On the first blocks of Orchard, Nocturne and
// Carnival, those lanes used to meet flaws that were under the bottom of the picture.
test "a straight crack meets no flaw that's outside the framing" {
  for preset in Preset.all {
    var block = cut_block(preset, 1)
    for wanted in preset.panes() {
      var split = Split(block, wanted)
      while not split.is_over() {
        if split.flaw_in_the_way(split.reached, 0) is some(met) {
          camera = framing(split, Bands.even(wanted))
          expect camera.bottom < F64(met.heights.first) and F64(met.heights.last) < camera.top
        }

        split.advance(0)
      }

      block = split.remainder()
    }
  }
}

test "the camera glides to its framing, but widens at once for a flaw that's 16 columns ahead" {
  split = opened(Split(flat_block(flaws: [flaw(:garnet, 40, 41)]), 8), 14, 0)
  behind = Camera { bottom: 57.5, top: 74.375 }
  expect framing(split, cobalt) == Camera { bottom: 37.5, top: 54.375 }
  expect behind.follow(split, cobalt, 0.25) == Camera { bottom: 52.5, top: 69.375 }
  expect behind.follow(opened(split, 1, 0), cobalt, 0.25) == Camera { bottom: 39.0, top: 69.375 }
}

// Nocturne's fourth leaf is streaked by flaws, under a top that three leaves before it have
// scarred.
test "under a scarred top, the side view keeps a straight crack on its layer" {
  var block = cut_block(:nocturne, 1)
  for wanted in [7, 14, 4] { block = opened(Split(block, wanted), 120, 0).remainder() }
  split = opened(Split(block, 13), 100, 0)
  expect Set.of(profile_of(split)[..100].map(slice => slice.floor)) == Set.of([37])
}

test "from the side, every column has the crack where its tip was" (preset: Preset, number: u8) {
  var block = cut_block(preset, number)
  for wanted in preset.panes() {
    var split = Split(block, wanted)
    while not split.is_over() {
      split.advance(0)
      slice = slice_of(split, split.reached - 1)
      expect tip_height(split) == if slice.leaf > 0 { Layers.of(slice.floor) } else { none }
    }

    block = split.remainder()
  }
}

// Ten slips leave the block's far end ten layers higher than its near edge, which is at 38.
test "after a leaf with many slips, the next one's surface and guide are in frame" {
  var split = opened(Split(flat_block(), 12), 24, 0)
  while not split.is_over() {
    split = opened(opened(split, 1, 1), min(9, 119 - split.reached), 0)
  }

  next = Split(split.remainder(), 3)
  expect framing(next, Bands.even(3)) == Camera { bottom: 30.5, top: 52.375 }
}

test "a crack that dived and came back stays in frame" {
  split = opened(opened(Split(flat_block(), 8), 20, -1), 20, 1)
  expect framing(split, cobalt).bottom == 18.5
}

// Each leaf leaves its steps and scars for the next, and the harder blocks have terraces too.
test "over Aurora's six leaves, every warning of a band gives the step in the guide" {
  difficulty = each(Preset.all)
  aurora = Draft().to_design(1) else panic("the editor's first design can't be saved")
  var block = cut_own_block(aurora, difficulty, 1), steps = Set<Int>()
  for wanted in aurora.panes {
    var split = Split(block, wanted.at(0))
    while not split.is_over() {
      advice = advise(Peel.resume(Progress { split, marks: [] }, 60), wanted)
      if advice is :band_coming(band, change) {
        start = (split.reached / wanted.length() + 1) * wanted.length()
        guide = guide_of(profile_of(split), wanted)
        expect band == wanted.at(start) and change == guide[start - 1] - guide[start]
        steps.add(change)
      }

      split.advance(advised_tilt(split, wanted).rise)
    }

    block = split.remainder()
  }

  expect steps.has(0) and steps.size >= 3
}
