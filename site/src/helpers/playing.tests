// A player's hands.
import json
import test_tabs { BrowserTab, css, open_blank_tab, wait }
import ../rules/block { Block }
import ../rules/job { Job }
import ../rules/sheet { Sheet }

pub fn open_page(has_touch_screen: Bool = false) -> BrowserTab {
  tab = open_blank_tab()
  if has_touch_screen { tab.add_touch_screen() }
  tab.set_frame_rate(10)
  tab.resize(960, 620)
  tab.visit("/")
  tab
}

pub fn open_bench() -> BrowserTab {
  tab = open_page()
  tab.click("Pick up the blade")
  tab
}

// Starts the page again with this block on the bench, for Ember's first pane, which wants 12
// layers.
pub fn put_on_bench(
  tab: BrowserTab,
  block: Block,
  loose: Sheet? = none,
  panes: List<Sheet?> = [none, none, none, none],
) {
  parts = [
    `"design":"ember","blocks_used":1,"chosen":0`,
    "\"panes\":{json.encode(panes)}",
    "\"block\":{json.encode(block)}",
    "\"loose\":{json.encode(loose)}",
  ]

  tab.store(:local, "workshop", "\{\"design\":\"ember\",\"jobs\":[\{{parts.join(",")}}]}")
  tab.reload()
  wait(300ms)
}

pub fn open_designs(jobs: [Job]) -> BrowserTab {
  tab = open_bench()
  put_designs(tab, jobs)
  tab
}

// Starts the page again with these designs saved, numbered from 1, and the first on the bench.
pub fn put_designs(tab: BrowserTab, jobs: [Job]) {
  numbered = List.filled_by(jobs.size, at => (at + 1, jobs[at]))
  tab.store(
    :local,
    "workshop",
    json.fill(
      `{"own_jobs":?,"designs_made":?,"is_on_own":true,"own_serial":1}`,
      numbered,
      jobs.size,
    ),
  )
  tab.reload()
  wait(300ms)
}

pub fn push(tab: BrowserTab, time: Duration) {
  tab.key_down("space")
  wait(time)
  tab.key_up("space")
}

pub fn wait_for_aim(tab: BrowserTab, aim: Str) {
  while not tab.is_visible(aim) { wait(50ms) }
}

// Each tap opens one column, and no time passes, so the blade stays as it was tilted.
pub fn tap(tab: BrowserTab, aim: Str, count: Int) {
  wait_for_aim(tab, aim)
  for _ in 0..count { tab.press("space") }
  wait(100ms)
}

// Peels to the end in short pushes on the level, and takes no notice of flaws.
pub fn peel_straight(tab: BrowserTab) {
  while tab.count(css(".verdict")) == 0 {
    wait_for_aim(tab, "Level")
    push(tab, 1400ms)
    wait(1s)
  }
}
