// The player steers by what's drawn, so the blade and its arrow have to point where a push will go.
import test_tabs { BrowserTab, wait }
import ../helpers/pixels { Rgb, apricot, lemon, magenta, side_color }
import ../helpers/playing { open_bench, wait_for_aim }
import ../helpers/saves { put_on_bench }
import ../rules/block { Block }
import ../rules/samples { flat_block }
import ../rules/sheet { Sheet }

with test_tabs

const steel = Rgb { red: 152, green: 164, blue: 179 }

// Each tap opens one column, so this leaves the crack's tip just past column 20, at height 38.
fn open_with_the_blade_in(block: Block) -> BrowserTab {
  tab = open_bench()
  tab.resize(1280, 900)
  put_on_bench(tab, block)
  wait_for_aim(tab, "Level")
  for _ in 0..21 { tab.press("space") }
  tab
}

fn wait_for_the_middle_of(tab: BrowserTab, aim: Str) {
  wait_for_aim(tab, aim)
  wait(300ms)
}

test "the arrow points to the layer that a push would take, in the color that it would give" {
  set_time_limit(120s)
  tab = open_with_the_blade_in(flat_block())
  for (aim, height, color) in [("Up: thinner", 39.0, lemon), ("Down: thicker", 37.0, magenta)] {
    wait_for_the_middle_of(tab, aim)
    expect side_color(tab, 27.3, height) == color
  }
}

// The view moves down with the crack, so the arrow is just where it is in a thicker block.
test "at the bottom of the block, the arrow doesn't promise a thicker leaf" {
  set_time_limit(120s)
  tab = open_with_the_blade_in(Block { surface: Sheet.even(12) })
  wait_for_the_middle_of(tab, "Down: thicker")
  expect side_color(tab, 27.3, 37.0) == apricot
}

// The highest that the underside of the blade's point reaches, a little way behind the crack's tip.
fn height_of_the_point(tab: BrowserTab) -> F64 {
  for step in reverse 0..80 {
    height = 36.0 + F64(step) * 0.075
    if side_color(tab, 12.0, height) == steel { return height }
  }

  panic("the blade isn't drawn")
}

test "the blade's point is higher when a push would go up than when it would go down" {
  set_time_limit(120s)
  tab = open_with_the_blade_in(flat_block())
  wait_for_the_middle_of(tab, "Up: thinner")
  raised = height_of_the_point(tab)
  wait_for_the_middle_of(tab, "Down: thicker")
  expect raised > height_of_the_point(tab) + 0.5
}
