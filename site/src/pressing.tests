import test_tabs { BrowserTab, css, role, wait }
import ./playing { open_bench, open_page, put_on_bench }
import ./rules/samples { flat_block }
import ./rules/sheet { Sheet }

with test_tabs

fn has_begun(tab: BrowserTab) -> Bool { tab.count(css("li[aria-current=true]")) == 1 }

fn light_ember(tab: BrowserTab) {
  leaf = Sheet.even(12)
  put_on_bench(tab, flat_block(), loose: leaf, panes: [none, leaf, leaf, leaf])
  tab.click("Set it in the lantern")
}

test "a double click on \"Go on to Tide\" begins no leaf, and a press a second later does" {
  set_time_limit(120s)
  tab = open_bench()
  tab.resize(1280, 760)
  light_ember(tab)
  tab.double_click("Go on to Tide")
  expect tab.texts(css("[aria-selected=true]")) == ["Tide"]
  expect not has_begun(tab) and tab.is_enabled("aqua")
  wait(1s)
  tab.hover(css(".plan"))
  tab.pointer_down()
  expect tab.is_visible("Pushing") and has_begun(tab)
}

test "after a click on \"Pick up the blade\", Space pushes at once" {
  set_time_limit(120s)
  tab = open_page()
  tab.click("Pick up the blade")
  tab.key_down("space")
  expect tab.is_visible("Pushing") and has_begun(tab)
}
