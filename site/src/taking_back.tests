import json
import test_tabs { BrowserTab, css, role, wait }
import ./helpers/pixels { Rgb, colors_by_the_first_slip, honey, leaf_color, slip_label }
import ./helpers/playing { click_each, open_bench, open_page, push }
import ./helpers/saves { hear, miss, open_jobs, put_on_bench, saved_in, saved_text }
import ./rules/block { Block }
import ./rules/samples { dusk, own_design, own_job, peel_and_set, peel_loose }
import ./rules/sheet { Sheet }
import ./rules/workshop { Workshop }

with test_tabs

const flawless_block = Block { surface: Sheet.even(55) }
const apricot_figures = "20% apricot · covers 100% of the pane"

// Ember's first leaf is loose, after a push that was held from start to end.
fn open_verdict(panes: List<Sheet?> = [none, none, none, none]) -> BrowserTab {
  tab = open_bench()
  put_on_bench(tab, flawless_block, panes: panes)
  push(tab, 10s)
  tab
}

fn figures(tab: BrowserTab) -> Text { tab.texts(css(".figures")).join("") }

fn chosen(tab: BrowserTab) -> Text { tab.texts(css(".panes [aria-pressed=true] .name")).join("") }

fn leaves_set(tab: BrowserTab) -> Int { tab.count(css(".panes .stars")) }

// The colors through the crack and a label, once the side view has come to rest.
fn crack_colors(tab: BrowserTab) -> List<Rgb> {
  wait(3s)
  colors_by_the_first_slip(tab, 1.0, 5)
}

test "a leaf that's taken back has its figures, crack and labels, and can go in any pane" {
  set_time_limit(120s)
  tab = open_verdict()
  crack = crack_colors(tab)
  expect crack.has(slip_label)
  expect figures(tab) == apricot_figures and not tab.is_visible("Take it back")
  tab.click("Peel another")
  expect crack_colors(tab) != crack
  tab.click("Take it back")
  expect figures(tab) == apricot_figures and crack_colors(tab) == crack
  expect not tab.is_visible("Take it back") and tab.is_visible("Block 1 · 43 layers left")

  tab.click("honey")
  expect figures(tab) == "8% honey · covers 100% of the pane"
  tab.click("Set it in the lantern")
  expect leaves_set(tab) == 1 and chosen(tab) == "apricot"
  tab.click("Take it back")
  expect leaves_set(tab) == 0 and chosen(tab) == "honey"
  expect figures(tab) == "8% honey · covers 100% of the pane"
}

test "a perfect leaf that was replaced comes back with its stars" {
  set_time_limit(120s)
  tab = open_verdict(panes: [Sheet.even(12), none, none, none])
  expect tab.texts(role(:tab))[0] == "Ember ★ 3/12"
  tab.click("Set it in the lantern")
  expect tab.texts(role(:tab))[0] == "Ember"
  tab.click("Take it back")
  expect tab.texts(role(:tab))[0] == "Ember ★ 3/12" and figures(tab) == apricot_figures
  expect tab.is_visible("The leaf that's there now is 100%.")
}

test "each lantern has its own offer, which outlasts a reload and a visit to another" {
  set_time_limit(120s)
  tab = open_verdict()
  tab.click("Peel another")
  tab.click(role(:tab, "Tide"))
  expect not tab.is_visible("Take it back")
  tab.click("indigo")
  push(tab, 10s)
  tab.click("Set it in the lantern")
  tab.reload()
  tab.click(role(:tab, "Ember"))
  tab.click("Take it back")
  expect figures(tab) == apricot_figures
  tab.click(css(".shelf > :nth-child(2)"))
  expect leaves_set(tab) == 1 and tab.is_visible("Take it back")
}

test "a tab that missed another's taking back and setting is only brought up to date" {
  set_time_limit(120s)
  first = open_verdict()
  first.click("Peel another")
  thrown_away = saved_in(first)
  second = open_page()
  expect second.is_visible("Take it back")
  first.click("Take it back")
  first.click("Set it in the lantern")
  set = saved_in(first)
  first.close()
  hear(second, thrown_away)
  wait(200ms)

  // It may even be in the middle of a push, which has to be saved.
  if each(false, true) { second.key_down("space") }
  miss(second, set)
  expect leaves_set(second) == 0
  second.click("Take it back")
  expect leaves_set(second) == 1 and figures(second) == ""
  expect saved_text(second) == json.encode(set)
}

test "at any size, the button is on the first screen, moves nothing, and is far from both choices" {
  set_time_limit(120s)
  tab = open_verdict()
  for (width, height) in [(1280, 760), (390, 800), (800, 380), (360, 640), (860, 700)] {
    tab.resize(width, height)
    for choice in ["Set it in the lantern", "Peel another"] {
      (tapped, stage) = (tab.bounding_box(choice), tab.bounding_box(css(".stage")))
      tab.double_click(choice)
      button = tab.bounding_box("Take it back")
      expect button.y >= 0.0 and button.y + button.height + 100.0 <= tapped.y <= F64(height)
      expect button.x >= 0.0 and button.x + button.width <= F64(width)
      expect tab.bounding_box(css(".stage")).y == stage.y and button.y + button.height <= stage.y
      expect not tab.overflows_horizontally(css("html"))
      tab.click("Take it back")
    }
  }
}

test "the button leaves the focus with the blade, and a held Enter on it doesn't decide afresh" {
  set_time_limit(120s)
  tab = open_verdict()
  tab.press("enter")
  expect tab.is_focused("Push the blade")
  tab.press("shift+tab")
  expect tab.is_focused("Take it back")
  tab.key_down("enter")
  tab.key_repeat("enter")
  tab.key_up("enter")
  expect figures(tab) == apricot_figures and tab.is_focused("Peel another")
}

// The first leaf is set, and a push for the honey pane has been held for a second.
fn open_next_leaf() -> BrowserTab {
  tab = open_verdict()
  tab.click("Set it in the lantern")
  tab.key_down("space")
  wait(1s)
  tab
}

test "taking back in the middle of the next leaf keeps what's peeled, for its own pane" {
  set_time_limit(120s)
  tab = open_next_leaf()
  tab.click("Take it back")
  wait(2s)
  tab.key_up("space")
  expect figures(tab) == apricot_figures and tab.is_visible("Your next leaf is waiting.")
  tab.reload()
  expect tab.is_disabled(role(:tab, "Tide"))
  tab.click("lemon")
  tab.click("Set it in the lantern")
  wait(300ms)
  expect chosen(tab) == "honey" and tab.is_disabled("magenta")
  expect leaf_color(tab, 10) == honey and leaf_color(tab, 20) != honey

  // The offer ends as that leaf comes loose.
  expect tab.is_visible("Take it back")
  push(tab, 10s)
  expect not tab.is_visible("Take it back") and tab.is_visible("Block 1 · 38 layers left")
  tab.click("Peel another")
  tab.click("Take it back")
  expect leaf_color(tab, 10) == honey and leaves_set(tab) == 1
}

test "a leaf that has come free, and isn't yet loose, is lifted after the new verdict" {
  set_time_limit(120s)
  tab = open_next_leaf()
  while not tab.is_visible("The leaf comes free.") { wait(100ms) }
  tab.key_up("space")
  tab.click("Take it back")
  wait(2s)
  expect figures(tab) == apricot_figures
  tab.click("Peel another")
  wait(2s)
  expect tab.has_text(css(".figures"), "honey") and tab.is_visible("Block 1 · 38 layers left")
}

test "a fresh block asks before giving up a leaf that's waiting, and leaves the loose one" {
  set_time_limit(120s)
  tab = open_next_leaf()
  tab.key_up("space")
  tab.click("Take it back")
  for answer in ["Cancel", "Give it up"] {
    expect tab.is_visible("Your next leaf is waiting.")
    tab.click("Fresh block")
    expect tab.is_visible("Give up the leaf that's waiting?")
    tab.click(answer)
  }

  expect not tab.is_visible("Your next leaf is waiting.") and figures(tab) == apricot_figures
  expect tab.is_visible("Block 2 · 55 layers left") and tab.is_enabled(role(:tab, "Tide"))
}

test "one tab can take a verdict back while another pushes, and either can decide afresh" {
  set_time_limit(120s)
  first = open_next_leaf()
  first.key_up("space")
  second = open_page()
  second.key_down("space")
  wait(300ms)
  first.click("Take it back")
  wait(200ms)
  second.key_up("space")
  expect figures(second) == apricot_figures and not second.is_visible("Take it back")
  second.click("Peel another")
  wait(300ms)
  for tab in [first, second] {
    expect leaves_set(tab) == 0 and leaf_color(tab, 10) == honey and tab.is_visible("Take it back")
  }
}

test "a new design doesn't take the bench from a leaf that's waiting in another tab" {
  set_time_limit(120s)
  first = open_next_leaf()
  first.key_up("space")
  first.click("Take it back")
  waiting = saved_in(first)
  var bare = Workshop()
  bare.take_up_own()
  hear(first, bare)
  first.click("Design a lantern")
  hear(first, waiting)
  wait(200ms)
  first.click("Save")
  expect first.count(css("dialog.editor")) == 0 and figures(first) == apricot_figures
}

test "a banded leaf that's taken back is judged by all of its bands, and locks its design again" {
  set_time_limit(120s)
  var job = own_job(dusk)
  peel_loose(edit job)
  tab = open_jobs([job])
  tab.click("Peel another")
  expect tab.texts(css(".wanted > *")) == ["Pane 1, band 1 of 3, wants", "lemon, 11 layers"]
  expect tab.is_enabled("Change design")
  tab.click("Take it back")
  expect figures(tab) == "100% true to its bands · covers 100% of the pane"
  expect tab.texts(css(".wanted > *")) == ["Pane 1 wants", "lemon, apricot, magenta"]
  expect tab.is_disabled("Change design")
  tab.click("Set it in the lantern")
  expect tab.is_enabled("Change design")
}

test "the offer outlasts a change of design, and the editor says when a removal would end it" {
  set_time_limit(120s)
  leaves = [some(Sheet.even(3)), Sheet.even(9)].list()
  var job = own_job(own_design([[3], [4], [5], [6], [7], [8]]), leaves: leaves)
  job.choose(1)
  peel_and_set(edit job)
  tab = open_jobs([job])
  tab.set_frame_rate(1)
  loss = "Once you save the design, that leaf is gone for good."
  click_each(tab, ["Change design", "Remove pane 1"])
  expect tab.is_visible(loss)
  click_each(tab, ["Remove it", "Save", "Take it back"])
  expect figures(tab) == "100% cream · covers 100% of the pane"
  expect tab.is_visible("The leaf that's there now is 0%.")

  click_each(tab, ["Set it in the lantern", "Change design", "Remove pane 1"])
  expect tab.is_visible(
    "{loss} So is any leaf that it replaced, since setting it can't be taken back then."
  )
  click_each(tab, ["Remove it", "Save"])
  expect not tab.is_visible("Take it back") and leaves_set(tab) == 0
}
