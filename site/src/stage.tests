import test_tabs { BrowserTab, css, wait }
import ./helpers/pixels {
  Rgb, Spot, across_to, apricot, colors_at, honey, leaf_color, lemon, line_down, magenta, mint,
  plan_colors, rgb_of, side_view,
}
import ./helpers/playing { open_bench, push, tap, wait_for_aim }
import ./helpers/saves { open_jobs, put_on_bench }
import ./rules/block { Flaw, Span }
import ./rules/samples { dusk, flat_block, own_job }
import ./rules/sheet { Column, Lane, Sheet }

with test_tabs

const bubble = Rgb { red: 36, green: 80, blue: 110 }

// The colors along the side view, at this share of the way down it, between two columns.
fn side_colors(tab: BrowserTab, down: F64, from: Int, to: Int) -> List<Rgb> {
  spots = List.filled_by(to - from, at => Spot { across: across_to(F64(from + at)), down })
  colors_at(tab, side_view, spots)
}

// The block is 55 layers high. For apricot the view spans heights 38.5 to 60.375, and the guide is
// at 43. For honey it spans 45.5 to 59, and the guide is at 50.
test "the guide lies the wanted number of layers under the surface, in the wanted color" {
  set_time_limit(120s)
  tab = open_bench()
  wait(300ms)
  expect side_colors(tab, 17.375 / 21.875, 40, 46).has(apricot)
  expect not side_colors(tab, 16.375 / 21.875, 40, 46).has(apricot)
  tab.click("honey")
  wait(2s)
  expect side_colors(tab, 9.0 / 13.5, 40, 46).has(honey)
}

// The first block has bubbles at heights 43 and 44, in columns 89 to 92.
test "bubbles that are in the way show in both views, and not from above once they aren't" {
  set_time_limit(120s)
  tab = open_bench()
  wait(300ms)
  expect side_colors(tab, 16.6 / 21.875, 89, 93).has(bubble)
  expect [89, 90, 91, 92].map(column => leaf_color(tab, column)).has(bubble)
  tab.click("honey")
  wait(300ms)
  expect not [89, 90, 91, 92].map(column => leaf_color(tab, column)).has(bubble)
}

test "a loose leaf shows each of the 120 thicknesses in its own place, and in its own color" {
  set_time_limit(120s)
  leaf = Sheet.of((column, lane) => 1 + column / 6 * 6 + lane / 4)
  tab = open_bench()
  tab.resize(1600, 1200)
  put_on_bench(tab, flat_block(), loose: leaf)
  middles: List<(Column, Lane)> =
    List.filled_by(120, patch => (patch / 6 * 6 + 3, patch % 6 * 4 + 2))
  expect plan_colors(tab, middles) == List.filled_by(120, patch => rgb_of(patch + 1))
}

test "a streak of one lane, a gap and the ends of a loose leaf are drawn just where they are" {
  set_time_limit(120s)
  leaf = Sheet.of((column, lane) => match lane {
    0 | 5 if 40 <= column < 60 => 5
    20 if column >= 40 => 0
    else => 12
  })

  tab = open_bench()
  tab.resize(1600, 1200)
  put_on_bench(tab, flat_block(), loose: leaf)
  gap = Rgb { red: 21, green: 19, blue: 28 }
  expect plan_colors(tab, [(39, 5), (40, 5), (59, 5), (60, 5)]) == [apricot, honey, honey, apricot]
  expect plan_colors(tab, [(50, 0), (50, 1), (50, 4), (50, 6)])
    == [honey, apricot, apricot, apricot]
  expect plan_colors(tab, [(50, 19), (50, 20), (50, 23)]) == [apricot, gap, apricot]
  expect plan_colors(tab, [(0, 12), (119, 12)]) == [apricot, apricot]
}

test "while a leaf is peeled, its streak shows behind the flaw that made it" {
  set_time_limit(120s)
  garnets = Flaw {
    kind: :garnet,
    columns: Span { first: 12, last: 13 },
    lanes: Span { first: 2, last: 8 },
    heights: Span { first: 38, last: 38 },
  }

  tab = open_bench()
  tab.resize(1600, 1200)
  put_on_bench(tab, flat_block(flaws: [garnets]))
  push(tab, 1500ms)
  across = plan_colors(tab, [(17, 1), (17, 2), (17, 5), (17, 8), (17, 9), (17, 18)])
  expect across == [apricot, lemon, mint, lemon, apricot, apricot]

  // Neither the garnets nor their glow show through the leaf.
  expect plan_colors(tab, [(11, 5), (12, 5), (13, 5)]) == [apricot, mint, mint]
}

// The leaf is prized up behind the crack, so this looks all the way down the picture.
fn leaf_colors_from_the_side(tab: BrowserTab, column: Int) -> List<Rgb> {
  line = line_down(across_to(F64(column)), 0, 120, out_of: 120)
  colors_at(tab, side_view, line).filter(color => color == lemon or color == mint)
}

test "from the side, each stretch of a leaf is edged with the color that it has from above" {
  set_time_limit(120s)
  tab = open_bench()
  put_on_bench(tab, flat_block())
  push(tab, 3s)
  wait(1s)
  for (column, color) in [(29, lemon), (37, mint)] {
    expect Set.of(leaf_colors_from_the_side(tab, column)) == Set.of([color])
  }
}

test "the sides of a leaf keep their color while the crack crosses the block's narrow end" {
  set_time_limit(120s)
  tab = open_bench()
  put_on_bench(tab, flat_block())
  tap(tab, "Level", 117)
  expect plan_colors(tab, [(100, 2), (100, 12), (100, 21)]) == [apricot, apricot, apricot]
}

// The leaf's outermost lanes are where a picture that's cut to the crack's front would go wrong.
test "wherever the crack stops, the leaf has its color all over, and the block ahead has none" {
  set_time_limit(240s)
  tab = open_bench()
  put_on_bench(tab, flat_block())
  var reached = 0
  for stop in [6, 12, 30, 60, 90, 109, 113, 116, 119] {
    tab.resize(480, 400)
    tap(tab, "Level", stop - reached)
    reached = stop
    tab.resize(1600, 1200)
    wait(200ms)
    for column in [0, stop / 4, stop / 2, stop * 3 / 4, stop - 2, stop] {
      colors = plan_colors(tab, [(column, 0), (column, 12), (column, 23)])
      expect colors.map(color => color == apricot) == List.filled(3, column < stop)
    }
  }
}

// The block is 55 layers high, and the view spans heights 37.5 to 60.625.
test "the guide follows each band, in that band's color" {
  set_time_limit(120s)
  tab = open_jobs([own_job(dusk)])
  for band, (height, color) in [(44.0, lemon), (43.0, apricot), (42.0, magenta)] {
    for stretch in 0..3 {
      colors = side_colors(tab, (60.625 - height) / 23.125, stretch * 40 + 30, stretch * 40 + 39)
      expect colors.has(color) == (stretch == band)
    }
  }
}

// The view spans heights 39.5 to 60.125. The crack is at 47, and the guide drops to 44 at
// column 60.
test "the arrow's fork shows the way to the band of the next column, in its color" {
  set_time_limit(120s)
  var job = own_job(dusk)
  job.choose(1)
  tab = open_jobs([job])
  down = (60.125 - 46.0) / 20.625
  for (taps, is_lit) in [(59, false), (1, true)] {
    tap(tab, "Level", taps)

    // The glow of the strain would tint the fork.
    wait(1s)
    wait_for_aim(tab, "Level")
    expect side_colors(tab, down, 62, 65).has(lemon) == is_lit
  }
}

test "on a short screen, the leaf's top stays in the picture as it rises and once it's free" {
  set_time_limit(120s)
  tab = open_bench()
  tab.resize(800, 380)
  put_on_bench(tab, flat_block())
  for time in [4s, 6s] {
    push(tab, time)
    colors = colors_at(tab, side_view, line_down(across_to(5.0), 0, 20, out_of: 100))
    expect colors.has(apricot) and colors[0] != apricot
  }
}

test "on a narrow screen, each caption is clear of its picture" {
  set_time_limit(120s)
  tab = open_bench()
  tab.resize(390, 800)
  for figure in [".plan", ".section"] {
    caption = tab.bounding_box(css("{figure} figcaption"))
    expect caption.y + caption.height + 4.0 <= tab.bounding_box(css("{figure} canvas")).y
  }
}
