import test_tabs { BrowserTab, css, role, wait }
import ./playing { apricot, honey, leaf_color, open_bench, open_page, push }

with test_tabs

test "a leaf that has come free is still off the block after a reload" {
  set_time_limit(120s)
  tab = open_bench()
  tab.click("honey")
  push(tab, 4800ms)
  expect tab.is_visible("The leaf comes free.")
  tab.reload()
  wait(2s)
  expect tab.is_visible("Block 1 · 50 layers left") and tab.is_visible("It tore off short")
}

// The first push slips at column 24, so the leaf is lemon from there on.
test "a leaf that's half peeled is taken up where it was left, slip and all" {
  set_time_limit(120s)
  tab = open_bench()
  push(tab, 2s)
  tab.reload()
  wait(300ms)
  expect leaf_color(tab, 20) == apricot and leaf_color(tab, 40) != apricot
  expect tab.texts(css("li[aria-current=true]")) == ["11"] and tab.is_visible("Hold to push")
}
