import test_tabs { css, role }
import ./helpers/pixels { Rgb, Spot, apricot, honey, lantern_colors, line_down, magenta, mint }
import ./helpers/playing { open_bench, push }
import ./helpers/saves { open_jobs, put_on_bench }
import ./rules/samples { flat_block, own_design, own_job }
import ./rules/sheet { Sheet }

with test_tabs

// These go up the two halves of the pane at the front, from its foot.
const left_half = line_down(0.44, 20, 50, out_of: 60).reversed()
const right_half = line_down(0.56, 20, 50, out_of: 60).reversed()

test "a leaf that's set turns to the front, with the same colors that it had on the bench" {
  set_time_limit(120s)
  tab = open_bench()
  tab.set_reduced_motion(true)
  tab.click("honey")
  push(tab, 6s)
  expect not lantern_colors(tab, right_half).has(honey)
  tab.click("Set it in the lantern")
  expect tab.is_visible(role(:img, "The Ember lantern, with 1 of 4 panes set"))

  // The leaf began as honey and tore halfway, so the top of its pane is as black as the filters.
  colors = lantern_colors(tab, right_half)
  foot = colors.find(honey) else panic("the pane shows no honey")
  gap = colors.find(Rgb { red: 0, green: 0, blue: 0 }) else panic("the pane shows no gap")
  expect foot < gap and not colors.has(apricot)
}

// A leaf stands on its near end, with its first lanes on the left.
test "each quarter of a leaf keeps its own color in the lantern" {
  set_time_limit(120s)
  quarters = [12, 5, 10, 13]
  tab = open_bench()
  tab.set_reduced_motion(true)
  put_on_bench(
    tab,
    flat_block(),
    loose: Sheet.of((column, lane) => quarters[column / 60 * 2 + lane / 12]),
  )
  tab.click("Set it in the lantern")
  for (half, foot, top) in [(left_half, apricot, mint), (right_half, honey, magenta)] {
    colors = lantern_colors(tab, half).filter(color => [apricot, honey, mint, magenta].has(color))
    expect colors.first() == foot and colors.last() == top and Set.of(colors).size == 2
  }

  // The next pane shows its own leaf, and not that one.
  push(tab, 6s)
  tab.click("Set it in the lantern")
  left_side = lantern_colors(tab, left_half)
  expect left_side.has(honey) and not left_side.has(apricot)
}

test "a lantern that doesn't turn by itself can be turned with the keyboard" {
  set_time_limit(120s)
  tab = open_bench()
  tab.set_reduced_motion(true)
  put_on_bench(tab, flat_block(), loose: Sheet.even(12))
  tab.click("Set it in the lantern")
  push(tab, 6s)
  tab.click("Set it in the lantern")
  expect not lantern_colors(tab, right_half).has(apricot)
  for _ in 0..4 { tab.press_in(css("canvas.lantern"), "right") }
  expect lantern_colors(tab, right_half).has(apricot)
}

// The dashes are a little faint, so this goes by which of their three lights are bright.
test "an empty pane shows its bands, with the first at its foot" {
  set_time_limit(120s)
  tab = open_jobs([own_job(own_design(List.filled(4, [13, 16])))])
  tab.set_reduced_motion(true)
  tab.resize(1600, 1200)
  tab.reload()
  spots = line_down(0.5, 440, 540, out_of: 1000)
    .reversed()
    .flat_map(spot => [0.48, 0.5, 0.52].map(across => Spot { ..spot, across }))
  var seen = List<Text>()
  for color in lantern_colors(tab, spots) {
    if color.red > 180 and color.green < 110 and color.blue > 150 { seen.push("magenta") }
    if color.red < 90 and color.green > 180 { seen.push("emerald") }
  }

  expect seen.first() == "magenta" and seen.last() == "emerald"
}
