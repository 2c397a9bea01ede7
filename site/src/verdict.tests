import test_tabs { css, wait }
import ./playing { apricot, honey, leaf_color, open_bench, open_page, peel_straight, push }

with test_tabs

// On the first block, a straight crack meets bubbles in 11 lanes at column 89. More bubbles, at
// column 102, catch another 2 lanes. That spoils 11 × 31 + 2 × 18 = 377 of the 2,880 points.
test "a straight leaf is graded, set in its pane, and gone from the block" {
  set_time_limit(120s)
  tab = open_bench()
  expect tab.is_visible("Block 1 · 55 layers left")
  peel_straight(tab)
  expect tab.texts(css(".figures")) == ["86% apricot · covers 100% of the pane"]
  expect leaf_color(tab, 60) == apricot

  tab.press("space")
  expect tab.count(css(".panes .is-earned")) == 3 and tab.is_visible("Block 1 · 43 layers left")
  expect tab.texts(css(".wanted strong")) == ["honey, 5 layers"]
    and tab.is_focused("Push the blade")
  push(tab, 1s)
  expect leaf_color(tab, 8) == honey
}

// The crack slips at column 24 and at every tenth after that, so five layers last for 64 columns.
test "a leaf that tears is graded as short, and throwing it away doesn't mend the block" {
  set_time_limit(120s)
  tab = open_bench()
  tab.click("honey")
  push(tab, 6s)
  expect tab.is_visible("It tore off short") and tab.is_focused("Peel another")
  expect tab.texts(css(".figures")) == ["20% honey · covers 53% of the pane"]
  tab.click("Peel another")
  expect tab.count(css(".panes .stars")) == 0 and tab.is_visible("Block 1 · 50 layers left")
}

test "a Space that's still held when the leaf comes off doesn't answer for the player" {
  set_time_limit(120s)
  tab = open_bench()
  tab.click("honey")
  tab.key_down("space")
  wait(6s)
  tab.key_repeat("space")
  tab.key_up("space")
  expect tab.is_visible("It tore off short")
}

test "a loose leaf outlasts a reload, and is graded for whichever pane is chosen" {
  set_time_limit(120s)
  tab = open_bench()
  tab.click("honey")
  push(tab, 6s)
  tab.reload()
  tab.click("lemon")
  expect tab.texts(css(".figures")) == ["0% lemon · covers 53% of the pane"]
  expect leaf_color(tab, 10) == honey
}

test "in the middle of a leaf, the pane is fixed and a fresh block has to be confirmed" {
  set_time_limit(120s)
  tab = open_bench()
  push(tab, 1s)
  expect tab.is_disabled("honey")
  tab.click("Fresh block")
  tab.click("Cancel")
  wait(200ms)
  expect leaf_color(tab, 8) == apricot
  tab.click("Fresh block")
  tab.click("Give it up")
  wait(200ms)
  expect leaf_color(tab, 8) != apricot and tab.is_visible("Block 2 · 55 layers left")
}

test "a fresh block that's taken just as the leaf comes free leaves the player that leaf" {
  set_time_limit(120s)
  tab = open_bench()
  tab.click("honey")
  push(tab, 4800ms)
  expect tab.is_visible("The leaf comes free.")
  tab.click("Fresh block")
  expect tab.is_visible("It tore off short") and tab.is_visible("Block 2 · 55 layers left")
}

test "a block that's too thin can't be pushed, and offers a fresh one" {
  set_time_limit(120s)
  tab = open_bench()
  for _ in 0..4 {
    push(tab, 10s)
    tab.click("Peel another")
  }

  expect tab.is_visible("Block 1 · 7 layers left") and tab.is_disabled("Push the blade")
  tab.click("Take a fresh block")
  expect tab.is_visible("Block 2 · 55 layers left") and tab.is_enabled("Push the blade")
}

test "a leaf that's peeled in one tab is gone from the block in another" {
  set_time_limit(120s)
  first = open_bench()
  first.click("honey")
  push(first, 500ms)
  second = open_page()
  expect second.is_disabled("lemon")
  push(second, 6s)
  second.click("Peel another")
  wait(200ms)
  expect first.is_visible("Block 1 · 50 layers left") and leaf_color(first, 3) != honey
}

test "a save that can't be read gives a fresh start" {
  set_time_limit(120s)
  tab = open_bench()
  tab.store(:local, "workshop", `{"design":"ember","jobs":[{"design":"ember"}]}`)
  tab.reload()
  expect tab.is_visible("Block 1 · 55 layers left")
}

test "the game goes on when the browser has no room to save it" {
  set_time_limit(120s)
  tab = open_bench()
  tab.set_storage_full(true)
  tab.click("honey")
  push(tab, 6s)
  tab.click("Set it in the lantern")
  expect tab.is_visible("Block 1 · 50 layers left") and tab.count(css(".panes .stars")) == 1
}
