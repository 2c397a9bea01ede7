// A flaw may throw the crack only if it can be seen, so these read each kind back from both views.
import test_tabs { BrowserTab, wait }
import ../helpers/pixels {
  Rgb, across_to, colors_at, line_down, plan_colors, plan_view, side_color, side_view,
}
import ../helpers/playing { open_bench, push }
import ../helpers/saves { put_on_bench }
import ../rules/block { Flaw, Span }
import ../rules/samples { flat_block }
import ../rules/sheet { Column, Layers, lanes }

with test_tabs

// It's four columns long, and lies in lanes 3 to 13.
fn flaw_at(kind: FlawKind, column: Column, lowest: Layers, highest: Layers) -> Flaw {
  Flaw {
    kind,
    columns: Span { first: column, last: column + 3 },
    lanes: Span { first: 3, last: 13 },
    heights: Span { first: lowest, last: highest },
  }
}

// The crack is at height 38. So the first of these is in its way, the next two are one layer over
// and under it, and the last two are clear of it.
fn flaws_round_the_crack(kind: FlawKind) -> List<Flaw> {
  [
    flaw_at(kind, 20, 38, 39),
    flaw_at(kind, 36, 39, 39),
    flaw_at(kind, 52, 36, 37),
    flaw_at(kind, 68, 40, 41),
    flaw_at(kind, 84, 36, 36),
  ]
}

fn open_large_bench() -> BrowserTab {
  tab = open_bench()
  tab.resize(1280, 900)
  tab
}

// Which kind of flaw a pixel shows, going by how it differs from the same pixel of a flawless
// block. A faint glow doesn't count.
fn kind_shown(color: Rgb, bare: Rgb) -> FlawKind? {
  redder = (color.red - color.blue) - (bare.red - bare.blue)
  if redder >= 25 { :garnet } else if redder <= -20 { :bubble } else { none }
}

// Each lane's color, halfway along each flaw.
fn colors_from_above(tab: BrowserTab, flaws: [Flaw]) -> List<List<Rgb>> {
  var colors = List<List<Rgb>>()
  for flaw in flaws {
    colors.push(plan_colors(tab, List.filled_by(lanes, lane => (flaw.columns.first + 2, lane))))
  }

  colors
}

test "from above, a flaw within a layer of the crack shows in every lane that it blocks" {
  set_time_limit(120s)
  kind = each(FlawKind.garnet, FlawKind.bubble)
  flaws = flaws_round_the_crack(kind)
  tab = open_large_bench()
  put_on_bench(tab, flat_block())
  bare = colors_from_above(tab, flaws)
  put_on_bench(tab, flat_block(flaws: flaws))
  for has_begun in [false, true] {
    if has_begun { push(tab, 200ms) }
    seen = colors_from_above(tab, flaws)
    for flaw in 0..3 {
      for lane in 3..=13 {
        expect kind_shown(seen[flaw][lane], bare[flaw][lane]) == kind
      }

      expect seen[flaw][18..] == bare[flaw][18..]
    }

    expect seen[3..] == bare[3..]
  }
}

// The color in the middle of each flaw.
fn colors_from_the_side(tab: BrowserTab, flaws: [Flaw]) -> List<Rgb> {
  var colors = List<Rgb>()
  for flaw in flaws {
    height = F64(flaw.heights.first + flaw.heights.last) / 2.0
    colors.push(side_color(tab, F64(flaw.columns.first + 2), height))
  }

  colors
}

const garnet_heart = Rgb { red: 214, green: 44, blue: 75 }
const bubble_heart = Rgb { red: 36, green: 80, blue: 110 }

test "from the side, every flaw shows at its own height, and is solid if it's in the way" {
  set_time_limit(120s)
  (kind, heart) = each((FlawKind.garnet, garnet_heart), (FlawKind.bubble, bubble_heart))
  flaws = flaws_round_the_crack(kind)
  tab = open_large_bench()
  put_on_bench(tab, flat_block())
  bare = colors_from_the_side(tab, flaws)
  put_on_bench(tab, flat_block(flaws: flaws))
  for has_begun in [false, true] {
    if has_begun { push(tab, 200ms) }
    seen = colors_from_the_side(tab, flaws)
    expect seen.map(color => color == heart) == [true, false, false, false, false]
    for flaw in 0..5 { expect kind_shown(seen[flaw], bare[flaw]) == kind }
  }
}

test "a flaw that the crack has passed over stays down in the block" {
  set_time_limit(120s)
  flaws = [flaw_at(:garnet, 2, 35, 36)].list()
  tab = open_large_bench()
  put_on_bench(tab, flat_block())
  bare = colors_from_the_side(tab, flaws)
  put_on_bench(tab, flat_block(flaws: flaws))
  push(tab, 1s)
  expect kind_shown(colors_from_the_side(tab, flaws)[0], bare[0]) == :garnet
}

// Two rows of bubbles drop the middle lanes from 38 to 34 and then to 30, far under the guide.
test "garnets that only a dropped part of the crack will meet come into both views" {
  set_time_limit(120s)
  garnets = flaw_at(:garnet, 40, 30, 31)
  tab = open_large_bench()
  put_on_bench(tab, flat_block(flaws: [
    flaw_at(:bubble, 2, 37, 38),
    flaw_at(:bubble, 8, 33, 34),
    garnets,
  ]))
  expect not shows_garnets_in(tab, plan_view, 42) and not shows_garnets_in(tab, side_view, 42)
  push(tab, 1s)
  wait(1s)
  expect shows_garnets_in(tab, plan_view, 42) and shows_garnets_in(tab, side_view, 42)
}

fn shows_garnets_in(tab: BrowserTab, canvas: Str, column: Column) -> Bool {
  colors_at(tab, canvas, line_down(across_to(F64(column)), 1, 60, out_of: 60)).has(garnet_heart)
}
