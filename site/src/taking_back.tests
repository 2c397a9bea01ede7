import test_tabs { BrowserTab, css, role, wait }
import ./playing { Rgb, open_bench, open_page, pixel, push, put_on_bench }
import ./rules/block { Block }
import ./rules/sheet { Sheet }

with test_tabs

const flawless_block = Block { surface: Sheet.even(55) }
const apricot_figures = "20% apricot · covers 100% of the pane"

// Ember's first leaf is loose, after a push that was held from start to end.
fn open_verdict(panes: List<Sheet?> = [none, none, none, none]) -> BrowserTab {
  tab = open_bench()
  put_on_bench(tab, flawless_block, panes: panes)
  push(tab, 10s)
  tab
}

fn figures(tab: BrowserTab) -> Text { tab.texts(css(".figures")).join("") }

fn chosen(tab: BrowserTab) -> Text { tab.texts(css(".panes [aria-pressed=true] .name")).join("") }

fn leaves_set(tab: BrowserTab) -> Int { tab.count(css(".panes .stars")) }

// The colors on a line down the side view, through the first slip and its label.
fn side_view(tab: BrowserTab) -> List<Rgb> {
  wait(3s)
  size = tab.bounding_box(css(".section canvas"))
  var colors = List<Rgb>()
  for down in 5..95 {
    y = size.height * F64(down) / 100.0
    colors.push(pixel(tab, ".section canvas", size.width * 0.29 + 1.0, y))
  }

  colors
}

test "a leaf that's taken back has its figures, crack and labels, and can go in any pane" {
  set_time_limit(120s)
  tab = open_verdict()
  crack = side_view(tab)
  expect crack.has(Rgb { red: 255, green: 145, blue: 132 })
  expect figures(tab) == apricot_figures and not tab.is_visible("Take it back")
  tab.click("Peel another")
  expect side_view(tab) != crack
  tab.click("Take it back")
  expect figures(tab) == apricot_figures and side_view(tab) == crack
  expect not tab.is_visible("Take it back") and tab.is_visible("Block 1 · 43 layers left")

  tab.click("honey")
  expect figures(tab) == "8% honey · covers 100% of the pane"
  tab.click("Set it in the lantern")
  expect leaves_set(tab) == 1 and chosen(tab) == "apricot"
  tab.click("Take it back")
  expect leaves_set(tab) == 0 and chosen(tab) == "honey"
  expect figures(tab) == "8% honey · covers 100% of the pane"
}

test "a perfect leaf that was replaced comes back with its stars" {
  set_time_limit(120s)
  tab = open_verdict(panes: [Sheet.even(12), none, none, none])
  expect tab.texts(role(:tab))[0] == "Ember ★ 3/12"
  tab.click("Set it in the lantern")
  expect tab.texts(role(:tab))[0] == "Ember"
  tab.click("Take it back")
  expect tab.texts(role(:tab))[0] == "Ember ★ 3/12" and figures(tab) == apricot_figures
  expect tab.is_visible("The leaf that's there now is 100%.")
}

test "each lantern has its own offer, which outlasts a reload and a visit to another" {
  set_time_limit(120s)
  tab = open_verdict()
  tab.click("Peel another")
  tab.click(role(:tab, "Tide"))
  expect not tab.is_visible("Take it back")
  tab.click("indigo")
  push(tab, 10s)
  tab.click("Set it in the lantern")
  tab.reload()
  tab.click(role(:tab, "Ember"))
  tab.click("Take it back")
  expect figures(tab) == apricot_figures
  tab.click(css(".shelf > :nth-child(2)"))
  expect leaves_set(tab) == 1 and tab.is_visible("Take it back")
}

test "a tab that missed another's taking back and setting is only brought up to date" {
  set_time_limit(120s)
  first = open_verdict()
  first.click("Peel another")
  thrown_away = first.stored(:local, "workshop")
  second = open_page()
  expect second.is_visible("Take it back")
  first.click("Take it back")
  first.click("Set it in the lantern")
  set = first.stored(:local, "workshop")
  first.close()
  second.store(:local, "workshop", thrown_away)
  wait(200ms)

  // It may even be in the middle of a push, which has to be saved.
  if each(false, true) { second.key_down("space") }
  second.store(:local, "workshop", set, is_heard: false)
  expect leaves_set(second) == 0
  second.click("Take it back")
  expect leaves_set(second) == 1 and figures(second) == ""
  expect second.stored(:local, "workshop") == set
}

test "at any size, the button is on the first screen, moves nothing, and is far from both choices" {
  set_time_limit(120s)
  tab = open_verdict()
  for (width, height) in [(1280, 760), (390, 800), (800, 380), (360, 640), (860, 700)] {
    tab.resize(width, height)
    for choice in ["Set it in the lantern", "Peel another"] {
      (tapped, stage) = (tab.bounding_box(choice), tab.bounding_box(css(".stage")))
      tab.double_click(choice)
      button = tab.bounding_box("Take it back")
      expect button.y >= 0.0 and button.y + button.height + 100.0 <= tapped.y <= F64(height)
      expect button.x >= 0.0 and button.x + button.width <= F64(width)
      expect tab.bounding_box(css(".stage")).y == stage.y and button.y + button.height <= stage.y
      expect not tab.overflows_horizontally(css("html"))
      tab.click("Take it back")
    }
  }
}

test "the button leaves the focus with the blade, and a held Enter on it doesn't decide afresh" {
  set_time_limit(120s)
  tab = open_verdict()
  tab.press("enter")
  expect tab.is_focused("Push the blade")
  tab.press("shift+tab")
  expect tab.is_focused("Take it back")
  tab.key_down("enter")
  tab.key_repeat("enter")
  tab.key_up("enter")
  expect figures(tab) == apricot_figures and tab.is_focused("Peel another")
}
