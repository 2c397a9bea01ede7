// What a player does at the page.
import test_tabs { BrowserTab, css, open_blank_tab, wait }

pub fn open_page(has_touch_screen: Bool = false) -> BrowserTab {
  tab = open_blank_tab()
  if has_touch_screen { tab.add_touch_screen() }
  tab.set_frame_rate(10)
  tab.resize(960, 620)
  tab.visit("/")
  tab
}

pub fn open_bench() -> BrowserTab {
  tab = open_page()
  tab.click("Pick up the blade")
  tab
}

pub fn click_each(tab: BrowserTab, targets: [Str]) {
  for target in targets { tab.click(target) }
}

pub fn push(tab: BrowserTab, time: Duration) {
  tab.key_down("space")
  wait(time)
  tab.key_up("space")
}

pub fn throw_away_a_leaf(tab: BrowserTab, pane: Str, time: Duration) {
  tab.click(pane)
  push(tab, time)
  tab.click("Peel another")
}

pub fn wait_for_aim(tab: BrowserTab, aim: Str) {
  while not tab.is_visible(aim) { wait(50ms) }
}

// Each tap opens one column, and no time passes, so the blade stays as it was tilted.
pub fn tap(tab: BrowserTab, aim: Str, count: Int) {
  wait_for_aim(tab, aim)
  for _ in 0..count { tab.press("space") }
  wait(100ms)
}

// Peels to the end in short pushes on the level, and takes no notice of flaws.
pub fn peel_straight(tab: BrowserTab) {
  while tab.count(css(".verdict")) == 0 {
    wait_for_aim(tab, "Level")
    push(tab, 1400ms)
    wait(1s)
  }
}

// What the verdict says, a line at a time.
pub fn findings(tab: BrowserTab) -> List<Text> { tab.texts(css(".findings :is(h2, p, small)")) }
