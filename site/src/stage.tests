import test_tabs { BrowserTab, css, wait }
import ./playing { Rgb, apricot, honey, leaf_color, open_bench }

with test_tabs

const bubble = Rgb { red: 36, green: 80, blue: 110 }

// The colors along the side view, at this share of the way down it, between two columns.
fn side_colors(tab: BrowserTab, down: F64, from: Int, to: Int) -> List<Rgb> {
  size = tab.bounding_box(css(".section canvas"))
  var colors = List<Rgb>()
  for column in from..to {
    x = size.width * (0.12 + 0.85 * F64(column) / 120.0)
    color = tab.color_at(css(".section canvas"), x, size.height * down)
    colors.push(Rgb { red: color.r, green: color.g, blue: color.b })
  }

  colors
}

// The block is 55 layers high. For apricot the view spans heights 38.5 to 60.375, and the guide is
// at 43. For honey it spans 45.5 to 59, and the guide is at 50.
test "the guide lies the wanted number of layers under the surface, in the wanted color" {
  set_time_limit(120s)
  tab = open_bench()
  wait(300ms)
  expect side_colors(tab, 17.375 / 21.875, 40, 46).has(apricot)
  expect not side_colors(tab, 16.375 / 21.875, 40, 46).has(apricot)
  tab.click("honey")
  wait(2s)
  expect side_colors(tab, 9.0 / 13.5, 40, 46).has(honey)
}

// The first block has bubbles at heights 43 and 44, in columns 89 to 92.
test "bubbles that are in the way show in both views, and not from above once they aren't" {
  set_time_limit(120s)
  tab = open_bench()
  wait(300ms)
  expect side_colors(tab, 16.6 / 21.875, 89, 93).has(bubble)
  expect [89, 90, 91, 92].map(column => leaf_color(tab, column)).has(bubble)
  tab.click("honey")
  wait(300ms)
  expect not [89, 90, 91, 92].map(column => leaf_color(tab, column)).has(bubble)
}
