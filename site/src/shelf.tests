import test_tabs { BrowserTab, css, role, wait }
import ./helpers/playing { open_bench, push }
import ./helpers/saves { hear, open_jobs, saved_in }
import ./rules/design { Design }
import ./rules/job { Job }
import ./rules/samples { dusk, filled, own_design, own_job, peel_and_set }

with test_tabs

const dawn = Design { ..own_design([[5], [6], [7], [8], [9]], serial: 2), name: "Dawn" }

test "with no designs, the sixth tab has nothing to peel, and the others are as they were" {
  set_time_limit(120s)
  tab = open_bench()
  tab.click("honey")
  tab.click(role(:tab, "Your own"))
  tab.reload()
  expect tab.is_visible("Lanterns of your own") and not tab.is_visible("Push the blade")
  push(tab, 1s)
  tab.click(role(:tab, "Ember"))
  expect tab.texts(css(".wanted strong")) == ["honey, 5 layers"] and tab.is_enabled("lemon")
}

test "each design has its own block and leaves, apart from the lantern that gives its difficulty" {
  set_time_limit(120s)
  tab = open_jobs([own_job(dusk, leaves: [dusk.panes[0].perfect_leaf()]), own_job(dawn)])
  expect tab.texts(css(".designs [aria-pressed]")) == ["Dusk ★ 3/12", "Dawn"]
  tab.click("Dawn")
  push(tab, 1s)
  expect tab.is_disabled("Dusk ★ 3/12") and tab.is_disabled(role(:tab, "Ember"))
  push(tab, 6s)
  tab.click("Set it in the lantern")
  tab.click(role(:tab, "Ember"))
  expect tab.is_visible("Block 1 · 55 layers left") and tab.count(css(".panes .stars")) == 0

  tab.reload()
  tab.click(role(:tab, "Your own"))
  expect tab.is_visible(role(:img, "The Dawn lantern, with 1 of 5 panes set"))
  expect tab.is_visible("Block 1 · 50 layers left")
  tab.click("Dusk ★ 3/12")
  expect tab.is_visible("Block 1 · 55 layers left")
}

test "the other lanterns have to wait for a leaf that's under way" {
  set_time_limit(120s)
  tab = open_bench()
  expect tab.is_enabled(role(:tab, "Tide"))
  push(tab, 200ms)
  expect tab.is_disabled(role(:tab, "Tide"))
}

test "a leaf that's under way doesn't strand a tab that's taken to a bare bench" {
  set_time_limit(120s)
  tab = open_bench()
  tab.click(role(:tab, "Your own"))
  bare = saved_in(tab)
  tab.click(role(:tab, "Ember"))
  tab.key_down("space")
  wait(500ms)
  hear(tab, bare)
  wait(200ms)
  tab.key_up("space")
  expect tab.is_visible("Lanterns of your own") and tab.is_enabled(role(:tab, "Ember"))
}

test "all six tabs are in sight on a small screen, stars and all, with room for a focus ring" {
  set_time_limit(120s)
  var jobs = Preset.all.map(preset => Job(preset))
  for edit job in jobs { peel_and_set(edit job) }
  tab = open_jobs(jobs)
  for (width, height) in [(800, 380), (390, 800), (360, 640), (900, 700), (1100, 700)] {
    tab.resize(width, height)
    expect not tab.overflows_horizontally(css(".shelf"))
    last = tab.bounding_box(css(".shelf > :nth-child(5)"))
    stars = tab.bounding_box(css(".shelf > :nth-child(5) .tally"))
    expect stars.x + stars.width + 4.0 <= last.x + last.width
  }
}

// Every lantern has all of its stars, and the one on the bench has a verdict to take back.
fn open_starry_bench() -> BrowserTab {
  tab = open_jobs(Preset.all.map(preset => filled(Job(preset))))
  expect tab.texts(css(".tally")) == ["★ 12/12", "★ 15/15", "★ 18/18", "★ 18/18", "★ 24/24"]
  tab
}

// The tabs, the buttons beside them and the bench's own are all whole, on the first screen.
fn expect_all_in_view(tab: BrowserTab, width: Int, height: Int) {
  tab.resize(width, height)
  for holder in ["html", ".shelf", ".shelf > *"] {
    expect not tab.overflows_horizontally(css(holder))
  }

  boxes = tab.bounding_boxes(css(".workshop > header button, .push, .take-back"))
  expect boxes.size == 10
  for box in boxes {
    expect box.x >= 0.0 and box.x + box.width <= F64(width)
    expect box.y >= 0.0 and box.y + box.height <= F64(height)
  }
}

test "with every star earned, all six tabs and the bench's buttons are whole in a small window" {
  set_time_limit(120s)
  tab = open_starry_bench()
  for (width, height) in [(320, 568), (390, 800), (600, 400), (800, 380)] {
    expect_all_in_view(tab, width, height)
  }
}

// The layout changes at multiples of ten, so the steps land on both sides of each change.
test "all six tabs are whole at any width from 320, in a window that's short or tall" {
  set_time_limit(240s)
  height = each(400, 568)
  tab = open_starry_bench()
  for step in 320..1200 by 10 {
    for width in [step, step + 9] { expect_all_in_view(tab, width, height) }
  }
}
