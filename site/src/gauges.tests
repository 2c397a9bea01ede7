import test_tabs { BrowserTab, css, role, wait }
import ./helpers/pixels { plan_colors, rgb_of }
import ./helpers/playing { click_each, open_bench, push, tap, wait_for_aim }
import ./helpers/saves { open_jobs, put_on_bench }
import ./rules/colors { color_of }
import ./rules/samples { dusk, flat_block, flaw, own_design, own_job }
import ./rules/sheet { Sheet }

with test_tabs

fn strain(tab: BrowserTab) -> Int {
  tab.attribute(css("[role=meter]"), "aria-valuenow")?.to_int() else panic("the meter has no value")
}

test "the chart marks the wanted thickness, and the one that's being peeled" {
  set_time_limit(120s)
  tab = open_bench()
  expect tab.texts(css(".wanted strong")) == ["apricot, 12 layers"]
  expect tab.texts(css(".is-wanted")) == ["12"] and tab.count(css("li[aria-current=true]")) == 0
  push(tab, 2s)
  expect tab.texts(css("li[aria-current=true]")) == ["11"]
  expect tab.texts(role(:status)) == ["Too thin. Pause, and push as the blade tips down."]
}

fn has_swatch(tab: BrowserTab, holder: Str, thickness: Layers, place: Int = 1) -> Bool {
  color = color_of(thickness)
  style = tab.attribute(css("{holder} .swatch:nth-child({place})"), "style") else return false
  style.contains("rgb({color.red}, {color.green}, {color.blue})")
}

test "the chart and the panes show each thickness in the color that a leaf has" {
  set_time_limit(120s)
  tab = open_bench()
  for layers in 1..=20 {
    expect has_swatch(tab, ".chart li:nth-child({layers})", layers)
  }

  for pane, layers in [12, 5, 13, 11] {
    expect has_swatch(tab, ".panes button:nth-child({pane + 1})", layers)
  }
}

test "strain builds while the button is held, and eases when it's let go" {
  set_time_limit(120s)
  tab = open_bench()
  wait(1s)
  tab.hover("Push the blade")
  tab.pointer_down()
  wait(1400ms)

  // That's 147 ticks of 170, give or take the ten in a frame.
  expect 80 <= strain(tab) <= 92
  expect tab.is_visible("Let go! Much more strain and the crack will slip.")
  tab.pointer_up()
  wait(1s)
  expect strain(tab) == 0
}

test "a push does what the button said it would" {
  set_time_limit(120s)
  tab = open_bench()
  push(tab, 100ms)
  for (aim, thickness) in [("Down: thicker", "13"), ("Level", "13"), ("Up: thinner", "12")] {
    wait_for_aim(tab, aim)
    push(tab, 100ms)
    expect tab.texts(css("li[aria-current=true]")) == [thickness]
  }
}

test "the blade is pushed until the last hand lets go" {
  set_time_limit(120s)
  tab = open_bench()
  tab.key_down("enter")
  push(tab, 200ms)
  expect tab.is_visible("Pushing")
  tab.key_up("enter")
  expect tab.is_visible("Hold to push")
}

test "a key that repeats is still one push" {
  set_time_limit(120s)
  tab = open_bench()
  tab.key_down("space")
  for _ in 0..12 {
    wait(100ms)
    tab.key_repeat("space")
  }

  expect tab.texts(css("li[aria-current=true]")) == ["12"]
}

test "the keyboard can find out the name of each color on the chart" {
  set_time_limit(120s)
  tab = open_bench()
  tab.press_in("How to play", "tab")
  while tab.count(css(".chart :focus, .push:focus")) == 0 { tab.press("tab") }
  wait(500ms)
  expect tab.texts(role(:tooltip)) == ["slate, 1 layer"]
  for (key, name) in [("right", "frost, 2 layers"), ("end", "orchid, 20 layers")] {
    tab.press(key)
    wait(500ms)
    expect tab.texts(role(:tooltip)) == [name]
  }

  tab.press("tab")
  expect tab.is_focused("Push the blade")
}

test "the coach talks the player up to garnets, under them, and back to the wanted layer" {
  set_time_limit(120s)
  tab = open_bench()
  put_on_bench(tab, flat_block(flaws: [flaw(:garnet, 38, 39)]))
  for (aim, taps, advice) in [
    ("Level", 15, "Garnets ahead. Stop just short of them."),
    ("Level", 11, "Garnets! Pause, and push as the blade tips down."),
    ("Down: thicker", 1, "Stay on this layer until you're past the flaw."),
    ("Level", 7, "Too thick. Pause, and push as the blade tips up."),
  ] {
    tap(tab, aim, taps)
    expect tab.texts(role(:status)) == [advice]
  }
}

test "the chart and the coach go by the band of the next column, and the verdict by every band" {
  set_time_limit(120s)
  tab = open_jobs([own_job(dusk)])
  tab.click("cobalt, lemon")
  tap(tab, "Level", 59)
  expect tab.texts(css(".wanted > *")) == ["Pane 2, band 1 of 2, wants", "cobalt, 8 layers"]
  expect tab.texts(role(:status)) == ["Next is lemon: 3 layers down. Stop at the step."]
  tap(tab, "Level", 1)
  expect tab.texts(css(".wanted > *")) == ["Pane 2, band 2 of 2, wants", "lemon, 11 layers"]
  expect tab.texts(css(".is-wanted")) == ["11"] and tab.texts(css("li[aria-current=true]")) == ["8"]
  expect tab.texts(role(:status)) == ["Too thin. Pause, and push as the blade tips down."]

  tap(tab, "Down: thicker", 3)
  tap(tab, "Level", 57)
  wait(1s)
  expect tab.texts(css(".figures")) == ["98% true to its bands · covers 100% of the pane"]
  expect tab.texts(css(".wanted > *")) == ["Pane 2 wants", "cobalt, lemon"]
  expect tab.texts(css(".is-wanted")) == ["8", "11"]
  tab.click("Set it in the lantern")
  expect tab.texts(css(".panes small")) == ["98%"] and tab.count(css(".panes .is-earned")) == 3
}

// Aurora's first pane wants 11, 12, 13 and 14 layers, and its second 10, 9, 8 and 7.
test "the coach says to stay level where the last leaf's step gives the next band" {
  set_time_limit(120s)
  tab = open_bench()
  click_each(tab, [role(:tab, "Your own"), "Design a lantern", "Save"])
  tap(tab, "Level", 30)
  for _ in 0..3 {
    tap(tab, "Down: thicker", 1)
    tap(tab, "Level", 29)
  }

  wait(1s)
  tab.click("Set it in the lantern")
  tap(tab, "Level", 25)
  expect tab.texts(role(:status)) == ["Next is aqua: stay level."]

  // To show its color, a column needs the crack's tip past it, and room beside the step's hairline.
  tap(tab, "Level", 8)
  tab.resize(1600, 1200)
  wait(200ms)
  expect plan_colors(tab, [(29, 12), (30, 12)]) == [rgb_of(10), rgb_of(9)]
}

test "the coach's step to a new band counts the step in the block too" {
  set_time_limit(120s)
  stepped = Sheet.of((column, _) => if column < 60 { 47 } else { 44 })
  (surface, pane, warning) = each(
    (Sheet.even(55), "cobalt, lemon", "Next is lemon: 3 layers down. Stop at the step."),
    (stepped, "mint, aqua", "Next is aqua: 2 layers down. Stop at the step."),
  )

  tab = open_jobs([own_job(own_design([[8, 11], [10, 9], [5], [6]]), surface: surface)])
  tab.click(pane)
  tap(tab, "Level", 55)
  expect tab.texts(role(:status)) == [warning]
}

test "a pane's button shows its bands in order" {
  set_time_limit(120s)
  tab = open_jobs([own_job(dusk)])
  for pane, bands in [[11, 12, 13].list(), [8, 11], [12, 11, 10, 9, 8], [5]] {
    button = ".panes button:nth-child({pane + 1})"
    expect tab.count(css("{button} .swatch")) == bands.size
    for band, layers in bands { expect has_swatch(tab, button, layers, place: band + 1) }
  }
}
