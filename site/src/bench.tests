import test_tabs { BrowserTab, css, role, wait }
import ./helpers/pixels { apricot, honey, leaf_color }
import ./helpers/playing { open_bench, open_page, push, wait_for_aim }

with test_tabs

test "a leaf that has come free is still off the block after a reload" {
  set_time_limit(120s)
  tab = open_bench()
  tab.click("honey")
  push(tab, 4800ms)
  expect tab.is_visible("The leaf comes free.")
  tab.reload()
  wait(2s)
  expect tab.is_visible("Block 1 · 50 layers left") and tab.is_visible("It tore off short")
}

// The first push slips at column 24, so the leaf is lemon from there on.
test "a leaf that's half peeled is taken up where it was left, slip and all" {
  set_time_limit(120s)
  tab = open_bench()
  push(tab, 2s)
  tab.reload()
  wait(300ms)
  expect leaf_color(tab, 20) == apricot and leaf_color(tab, 40) != apricot
  expect tab.texts(css("li[aria-current=true]")) == ["11"] and tab.is_visible("Hold to push")
}

test "the save at a pause doesn't ease the strain or set the blade level" {
  set_time_limit(120s)
  tab = open_bench()
  tab.press("space")
  wait_for_aim(tab, "Up: thinner")
  push(tab, 1400ms)
  wait(100ms)
  expect tab.is_visible("Down: thicker")
  expect tab.attribute(css("[role=meter]"), "aria-valuenow") != "0"
}

type Moment = pushing | resting | free
type Interruption = reload | reopen | another_pane | another_lantern

fn click_if_offered(tab: BrowserTab, target: Str) {
  if tab.is_enabled(target) { tab.click(target) }
}

// Returns the tab that the player comes back to.
fn interrupt(tab: BrowserTab, interruption: Interruption) -> BrowserTab {
  match interruption {
    :reload => tab.reload()
    :reopen => {
      tab.close()
      return open_page()
    }
    :another_pane => in_another_tab(tab, ["lemon", "honey"])
    :another_lantern => in_another_tab(tab, [role(:tab, "Tide"), role(:tab, "Ember")])
  }

  tab
}

fn in_another_tab(tab: BrowserTab, targets: [Str]) {
  tab.hide()
  other = open_page()
  for target in targets {
    click_if_offered(other, target)
    wait(100ms)
  }

  other.close()
  tab.show()
}

test "whenever and however the player is interrupted, what they've peeled stays peeled" {
  set_time_limit(240s)
  moment = each(Moment.pushing, Moment.resting, Moment.free)
  interruption = each(Interruption.all)
  tab = open_bench()
  tab.click("honey")
  tab.key_down("space")
  wait(if moment == :free { 4800ms } else { 1s })
  if moment == :resting { tab.key_up("space") }

  resumed = interrupt(tab, interruption)
  wait(1s)
  expect leaf_color(resumed, 10) == honey and leaf_color(resumed, 30) != honey
  expect resumed.is_visible("It tore off short") == (moment == :free)
}
