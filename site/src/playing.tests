// What the page tests share: a player's hands and eyes.
import json
import test_tabs { BrowserTab, css, open_blank_tab, wait }
import ./art/easel { Frame }
import ./art/grain { corner }
import ./rules/block { Block }
import ./rules/colors { color_of }
import ./rules/job { Job }
import ./rules/sheet { Column, Lane, Layers, Sheet }

pub data Rgb { red: Int, green: Int, blue: Int }

// These are the colors of 10, 11, 12 and 13 layers, and of 5.
pub const mint = Rgb { red: 183, green: 255, blue: 143 }
pub const lemon = Rgb { red: 255, green: 233, blue: 0 }
pub const apricot = Rgb { red: 255, green: 149, blue: 89 }
pub const magenta = Rgb { red: 228, green: 39, blue: 204 }
pub const honey = Rgb { red: 234, green: 179, blue: 54 }

pub fn rgb_of(thickness: Layers) -> Rgb {
  color = color_of(thickness)
  Rgb { red: color.red, green: color.green, blue: color.blue }
}

pub fn open_page(has_touch_screen: Bool = false) -> BrowserTab {
  tab = open_blank_tab()
  if has_touch_screen { tab.add_touch_screen() }
  tab.set_frame_rate(10)
  tab.resize(960, 620)
  tab.visit("/")
  tab
}

pub fn open_bench() -> BrowserTab {
  tab = open_page()
  tab.click("Pick up the blade")
  tab
}

// Starts the page again with this block on the bench, for Ember's first pane, which wants 12
// layers.
pub fn put_on_bench(
  tab: BrowserTab,
  block: Block,
  loose: Sheet? = none,
  panes: List<Sheet?> = [none, none, none, none],
) {
  parts = [
    `"design":"ember","blocks_used":1,"chosen":0`,
    "\"panes\":{json.encode(panes)}",
    "\"block\":{json.encode(block)}",
    "\"loose\":{json.encode(loose)}",
  ]

  tab.store(:local, "workshop", "\{\"design\":\"ember\",\"jobs\":[\{{parts.join(",")}}]}")
  tab.reload()
  wait(300ms)
}

pub fn open_designs(jobs: [Job]) -> BrowserTab {
  tab = open_bench()
  put_designs(tab, jobs)
  tab
}

// Starts the page again with these designs saved, numbered from 1, and the first on the bench.
pub fn put_designs(tab: BrowserTab, jobs: [Job]) {
  numbered = List.filled_by(jobs.size, at => (at + 1, jobs[at]))
  tab.store(
    :local,
    "workshop",
    json.fill(
      `{"own_jobs":?,"designs_made":?,"is_on_own":true,"own_serial":1}`,
      numbered,
      jobs.size,
    ),
  )
  tab.reload()
  wait(300ms)
}

pub fn push(tab: BrowserTab, time: Duration) {
  tab.key_down("space")
  wait(time)
  tab.key_up("space")
}

pub fn wait_for_aim(tab: BrowserTab, aim: Str) {
  while not tab.is_visible(aim) { wait(50ms) }
}

// Each tap opens one column, and no time passes, so the blade stays as it was tilted.
pub fn tap(tab: BrowserTab, aim: Str, count: Int) {
  wait_for_aim(tab, aim)
  for _ in 0..count { tab.press("space") }
  wait(100ms)
}

// Peels to the end in short pushes on the level, and takes no notice of flaws.
pub fn peel_straight(tab: BrowserTab) {
  while tab.count(css(".verdict")) == 0 {
    wait_for_aim(tab, "Level")
    push(tab, 1400ms)
    wait(1s)
  }
}

pub fn pixel(tab: BrowserTab, canvas: Str, x: F64, y: F64) -> Rgb {
  color = tab.color_at(css(canvas), x, y)
  Rgb { red: color.r, green: color.g, blue: color.b }
}

// The color halfway across the view from above, in this column of the block.
pub fn leaf_color(tab: BrowserTab, column: Int) -> Rgb {
  size = tab.bounding_box(css(".plan canvas"))
  along = 0.12 + 0.85 * (F64(column) + 0.5) / 120.0
  pixel(tab, ".plan canvas", size.width * along, size.height / 2.0)
}

// The colors from above, in the middle of each of these points of the bent grid.
pub fn plan_colors(tab: BrowserTab, points: [(Column, Lane)]) -> List<Rgb> {
  size = tab.bounding_box(css(".plan canvas"))
  frame = Frame {
    left: size.width * 0.12,
    top: size.height * 0.09,
    width: size.width * 0.85,
    height: size.height * 0.82,
  }

  var colors = List<Rgb>()
  for (column, lane) in points {
    (near, far) = (corner(frame, column, lane), corner(frame, column + 1, lane + 1))
    colors.push(pixel(tab, ".plan canvas", (near.x + far.x) / 2.0, (near.y + far.y) / 2.0))
  }

  colors
}
