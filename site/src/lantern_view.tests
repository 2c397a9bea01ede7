import test_tabs { BrowserTab, css, role, wait }
import ./playing {
  Rgb, apricot, honey, magenta, mint, open_bench, open_designs, pixel, push, put_on_bench,
}
import ./rules/samples { flat_block, own_design, own_job }
import ./rules/sheet { Sheet }

with test_tabs

// The colors on a line up the lantern, this share of the way across its picture.
fn colors_up_the_front(tab: BrowserTab, across: F64 = 0.56) -> List<Rgb> {
  size = tab.bounding_box(css("canvas.lantern"))
  var colors = List<Rgb>()
  for step in reverse 20..50 {
    y = size.height * F64(step) / 60.0
    colors.push(pixel(tab, "canvas.lantern", size.width * across, y))
  }

  colors
}

test "a leaf that's set turns to the front, with the same colors that it had on the bench" {
  set_time_limit(120s)
  tab = open_bench()
  tab.set_reduced_motion(true)
  tab.click("honey")
  push(tab, 6s)
  expect not colors_up_the_front(tab).has(honey)
  tab.click("Set it in the lantern")
  wait(300ms)
  expect tab.is_visible(role(:img, "The Ember lantern, with 1 of 4 panes set"))

  // The leaf began as honey and tore halfway, so the top of its pane is as black as the filters.
  colors = colors_up_the_front(tab)
  foot = colors.find(honey) else panic("the pane shows no honey")
  gap = colors.find(Rgb { red: 0, green: 0, blue: 0 }) else panic("the pane shows no gap")
  expect foot < gap and not colors.has(apricot)
}

// A leaf stands on its near end, with its first lanes on the left.
test "each quarter of a leaf keeps its own color in the lantern" {
  set_time_limit(120s)
  quarters = [12, 5, 10, 13]
  tab = open_bench()
  tab.set_reduced_motion(true)
  put_on_bench(
    tab,
    flat_block(),
    loose: Sheet.of((column, lane) => quarters[column / 60 * 2 + lane / 12]),
  )
  tab.click("Set it in the lantern")
  wait(300ms)
  for (across, foot, top) in [(0.44, apricot, mint), (0.56, honey, magenta)] {
    colors = colors_up_the_front(tab, across: across)
      .filter(color => [apricot, honey, mint, magenta].has(color))
    expect colors.first() == foot and colors.last() == top and Set.of(colors).size == 2
  }

  // The next pane shows its own leaf, and not that one.
  push(tab, 6s)
  tab.click("Set it in the lantern")
  wait(300ms)
  left_side = colors_up_the_front(tab, across: 0.44)
  expect left_side.has(honey) and not left_side.has(apricot)
}

test "a lantern that doesn't turn by itself can be turned with the keyboard" {
  set_time_limit(120s)
  tab = open_bench()
  tab.set_reduced_motion(true)
  put_on_bench(tab, flat_block(), loose: Sheet.even(12))
  tab.click("Set it in the lantern")
  push(tab, 6s)
  tab.click("Set it in the lantern")
  wait(300ms)
  expect not colors_up_the_front(tab).has(apricot)
  for _ in 0..4 { tab.press_in(css("canvas.lantern"), "right") }
  wait(300ms)
  expect colors_up_the_front(tab).has(apricot)
}

// The dashes are a little faint, so this goes by which of their three lights are bright.
test "an empty pane shows its bands, with the first at its foot" {
  set_time_limit(120s)
  tab = open_designs([own_job(own_design(List.filled(4, [13, 16])))])
  tab.set_reduced_motion(true)
  tab.resize(1600, 1200)
  tab.reload()
  wait(300ms)
  size = tab.bounding_box(css("canvas.lantern"))
  var seen = List<Text>()
  for y in reverse 440..540 {
    for across in [0.48, 0.5, 0.52] {
      color = pixel(tab, "canvas.lantern", size.width * across, size.height * F64(y) / 1000.0)
      if color.red > 180 and color.green < 110 and color.blue > 150 { seen.push("magenta") }
      if color.red < 90 and color.green > 180 { seen.push("emerald") }
    }
  }

  expect seen.first() == "magenta" and seen.last() == "emerald"
}
