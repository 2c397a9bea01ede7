import test_tabs { css, wait }
import ./helpers/pixels { apricot, leaf_color }
import ./helpers/playing { open_bench, push }

with test_tabs

test "in the middle of a leaf, the pane is fixed and a fresh block has to be confirmed" {
  set_time_limit(120s)
  tab = open_bench()
  push(tab, 1s)
  expect tab.is_disabled("honey")
  tab.click("Fresh block")
  tab.click("Cancel")
  wait(200ms)
  expect leaf_color(tab, 8) == apricot
  tab.click("Fresh block")
  tab.click("Give it up")
  wait(200ms)
  expect leaf_color(tab, 8) != apricot and tab.is_visible("Block 2 · 55 layers left")
}

test "a fresh block that's taken just as the leaf comes free leaves the player that leaf" {
  set_time_limit(120s)
  tab = open_bench()
  tab.click("honey")
  push(tab, 4800ms)
  expect tab.is_visible("The leaf comes free.")
  tab.click("Fresh block")
  expect tab.is_visible("It tore off short") and tab.is_visible("Block 2 · 55 layers left")
}

// README.md gives this among the limits.
test "a double click on \"Fresh block\" takes two blocks, and begins no leaf" {
  set_time_limit(120s)
  tab = open_bench()
  tab.double_click("Fresh block")
  expect tab.is_visible("Block 3 · 55 layers left")
  expect tab.count(css("li[aria-current=true]")) == 0 and tab.is_enabled("honey")
}

test "a block that's too thin can't be pushed, and offers a fresh one" {
  set_time_limit(120s)
  tab = open_bench()
  for _ in 0..4 {
    push(tab, 10s)
    tab.click("Peel another")
  }

  expect tab.is_visible("Block 1 · 7 layers left") and tab.is_disabled("Push the blade")
  tab.click("Take a fresh block")
  expect tab.is_visible("Block 2 · 55 layers left") and tab.is_enabled("Push the blade")
}
