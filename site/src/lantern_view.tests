import test_tabs { BrowserTab, css, role, wait }
import ./playing { Rgb, apricot, honey, open_bench, push }

with test_tabs

// The colors on a line up the lantern, a little to the right of its middle.
fn colors_up_the_front(tab: BrowserTab) -> List<Rgb> {
  size = tab.bounding_box(css("canvas.lantern"))
  var colors = List<Rgb>()
  for step in reverse 20..50 {
    y = size.height * F64(step) / 60.0
    color = tab.color_at(css("canvas.lantern"), size.width * 0.56, y)
    colors.push(Rgb { red: color.r, green: color.g, blue: color.b })
  }

  colors
}

test "a leaf that's set turns to the front, with the same colors that it had on the bench" {
  set_time_limit(120s)
  tab = open_bench()
  tab.set_reduced_motion(true)
  tab.click("honey")
  push(tab, 6s)
  expect not colors_up_the_front(tab).has(honey)
  tab.click("Set it in the lantern")
  wait(300ms)
  expect tab.is_visible(role(:img, "The Ember lantern, with 1 of 4 panes set"))

  // The leaf began as honey and tore halfway, so the top of its pane is as black as the filters.
  colors = colors_up_the_front(tab)
  foot = colors.find(honey) else panic("the pane shows no honey")
  gap = colors.find(Rgb { red: 0, green: 0, blue: 0 }) else panic("the pane shows no gap")
  expect foot < gap and not colors.has(apricot)
}
