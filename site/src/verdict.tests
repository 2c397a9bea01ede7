import test_tabs { BrowserTab, css, wait }
import ./helpers/pixels { apricot, colors_by_the_first_slip, honey, leaf_color, slip_label }
import ./helpers/playing { findings, open_bench, peel_straight, push }
import ./helpers/saves { put_on_bench }
import ./rules/samples { flat_block }
import ./rules/sheet { Layers, Sheet }

with test_tabs

// README.md walks a newcomer through this.
test "a first leaf that's pushed without a pause is pretty, but the wrong color" {
  set_time_limit(120s)
  tab = open_bench()
  push(tab, 10s)
  expect findings(tab) == [
    "Pretty, but the wrong color",
    "20% apricot · covers 100% of the pane",
    "The next star is at 40%.",
  ]

  expect tab.is_focused("Peel another") and tab.is_visible("Block 1 · 43 layers left")
}

fn apricot_for(columns: Int, then: Layers) -> Sheet {
  Sheet.of((column, _) => if column < columns { 12 } else { then })
}

test "the verdict's heading, figures and stars change just at their marks" {
  set_time_limit(120s)
  rows: List<(Sheet, Str, Int, Int, Int, Int?)> = [
    (apricot_for(47, 11), "Pretty, but the wrong color", 39, 100, 0, 40),
    (apricot_for(48, 11), "A streaky leaf", 40, 100, 1, 65),
    (apricot_for(78, 11), "A good leaf", 65, 100, 2, 85),
    (apricot_for(102, 11), "A beautiful leaf", 85, 100, 3, none),
    (apricot_for(89, 0), "It tore off short", 74, 74, 2, 85),
    (apricot_for(90, 0), "A good leaf", 75, 75, 2, 85),
  ]

  tab = open_bench()
  for (leaf, heading, share, breadth, stars, next_star) in rows {
    put_on_bench(tab, flat_block(), loose: leaf)
    var lines: List<Text> = [heading, "{share}% apricot · covers {breadth}% of the pane"]
    if next_star is some(mark) { lines.push("The next star is at {mark}%.") }
    expect findings(tab) == lines and tab.count(css(".verdict .is-earned")) == stars
  }
}

test "a leaf that's as good as the one in its pane is the default, and one just worse isn't" {
  set_time_limit(120s)
  tab = open_bench()
  panes: List<Sheet?> = [apricot_for(78, 13), none, none, none]
  for (columns, share, default) in [(78, 65, "Set it in the lantern"), (77, 64, "Peel another")] {
    put_on_bench(tab, flat_block(), loose: apricot_for(columns, 11), panes: panes)
    expect findings(tab)[1..]
      == ["{share}% apricot · covers 100% of the pane", "The leaf that's there now is 65%."]
    expect tab.is_focused(default)
  }
}

// On the first block, a straight crack meets bubbles in 11 lanes at column 89. More bubbles, at
// column 102, catch another 2 lanes. That spoils 11 × 31 + 2 × 18 = 377 of the 2,880 points.
test "a straight leaf is graded, set in its pane, and gone from the block" {
  set_time_limit(120s)
  tab = open_bench()
  expect tab.is_visible("Block 1 · 55 layers left")
  peel_straight(tab)
  expect tab.texts(css(".figures")) == ["86% apricot · covers 100% of the pane"]
  expect leaf_color(tab, 60) == apricot

  tab.press("space")
  expect tab.count(css(".panes .is-earned")) == 3 and tab.is_visible("Block 1 · 43 layers left")
  expect tab.texts(css(".wanted strong")) == ["honey, 5 layers"]
    and tab.is_focused("Push the blade")
  push(tab, 1s)
  expect leaf_color(tab, 8) == honey
}

// The crack slips at column 24 and at every tenth after that, so five layers last for 64 columns.
test "a leaf that tears is graded as short, and throwing it away doesn't mend the block" {
  set_time_limit(120s)
  tab = open_bench()
  tab.click("honey")
  push(tab, 6s)
  expect tab.is_visible("It tore off short") and tab.is_focused("Peel another")
  expect tab.texts(css(".figures")) == ["20% honey · covers 53% of the pane"]
  tab.click("Peel another")
  expect tab.count(css(".panes .stars")) == 0 and tab.is_visible("Block 1 · 50 layers left")
}

test "a Space that's still held when the leaf comes off doesn't answer for the player" {
  set_time_limit(120s)
  tab = open_bench()
  tab.click("honey")
  tab.key_down("space")
  wait(6s)
  tab.key_repeat("space")
  tab.key_up("space")
  expect tab.is_visible("It tore off short")
}

test "a loose leaf outlasts a reload, and is graded for whichever pane is chosen" {
  set_time_limit(120s)
  tab = open_bench()
  tab.click("honey")
  push(tab, 6s)
  tab.reload()
  tab.click("lemon")
  expect tab.texts(css(".figures")) == ["0% lemon · covers 53% of the pane"]
  expect leaf_color(tab, 10) == honey
}

fn shows_a_slip(tab: BrowserTab) -> Bool {
  for pixels_right in -3..=3 {
    if colors_by_the_first_slip(tab, F64(pixels_right), 70).has(slip_label) { return true }
  }

  false
}

test "the finished crack and its labels stay in view until the verdict, even after a reload" {
  set_time_limit(120s)
  tab = open_bench()
  push(tab, 10s)
  expect tab.is_visible("Peel another") and shows_a_slip(tab)
  tab.reload()
  wait(1s)
  expect tab.is_visible("Peel another") and shows_a_slip(tab)
  tab.click("Peel another")
  wait(1s)
  expect not shows_a_slip(tab)
}

test "at any size, the verdict is on the first screen and clear of the side view" {
  set_time_limit(120s)
  tab = open_bench()
  tab.click("honey")
  push(tab, 6s)
  for (width, height) in [(1280, 800), (800, 380), (390, 800), (360, 640)] {
    tab.resize(width, height)
    (side, verdict) = (tab.bounding_box(css(".section")), tab.bounding_box(css(".verdict")))
    expect side.height > 100.0 and side.y + side.height <= verdict.y
    expect verdict.y + verdict.height <= F64(height) and not tab.overflows_horizontally(css("html"))
  }
}

test "an Enter that's still held when the leaf comes off doesn't answer for the player" {
  set_time_limit(120s)
  tab = open_bench()
  tab.click("honey")
  tab.focus("Push the blade")
  tab.key_down("enter")
  wait(6s)
  tab.key_repeat("enter")
  tab.key_up("enter")
  expect tab.is_visible("It tore off short")
  tab.press("enter")
  expect tab.is_visible("Hold to push") and tab.is_focused("Push the blade")
}
