// What the page tests share: a player's hands and eyes.
import test_tabs { BrowserTab, css, open_blank_tab, wait }

pub data Rgb { red: Int, green: Int, blue: Int }

// These are the colors of 10, 11, 12 and 13 layers, and of 5.
pub const mint = Rgb { red: 183, green: 255, blue: 143 }
pub const lemon = Rgb { red: 255, green: 233, blue: 0 }
pub const apricot = Rgb { red: 255, green: 149, blue: 89 }
pub const magenta = Rgb { red: 228, green: 39, blue: 204 }
pub const honey = Rgb { red: 234, green: 179, blue: 54 }

pub fn open_page() -> BrowserTab {
  tab = open_blank_tab()
  tab.set_frame_rate(10)
  tab.resize(960, 620)
  tab.visit("/")
  tab
}

pub fn open_bench() -> BrowserTab {
  tab = open_page()
  tab.click("Pick up the blade")
  tab
}

pub fn push(tab: BrowserTab, time: Duration) {
  tab.key_down("space")
  wait(time)
  tab.key_up("space")
}

pub fn wait_for_aim(tab: BrowserTab, aim: Str) {
  while not tab.is_visible(aim) { wait(50ms) }
}

// Peels to the end in short pushes on the level, and takes no notice of flaws.
pub fn peel_straight(tab: BrowserTab) {
  while tab.count(css(".verdict")) == 0 {
    wait_for_aim(tab, "Level")
    push(tab, 1400ms)
    wait(1s)
  }
}

// The color halfway across the view from above, in this column of the block.
pub fn leaf_color(tab: BrowserTab, column: Int) -> Rgb {
  size = tab.bounding_box(css(".plan canvas"))
  along = 0.12 + 0.85 * (F64(column) + 0.5) / 120.0
  color = tab.color_at(css(".plan canvas"), size.width * along, size.height / 2.0)
  Rgb { red: color.r, green: color.g, blue: color.b }
}
