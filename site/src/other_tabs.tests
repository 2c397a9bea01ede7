// What the page does when another browser tab changes the save, whether or not it hears of that.
import test_tabs { BrowserTab, css, role, wait }
import ./helpers/pixels { honey, leaf_color }
import ./helpers/playing { open_bench, open_page, push, throw_away_a_leaf }
import ./helpers/saves { hear, miss, rehearse, saved_in }
import ./rules/job { Job }
import ./rules/presets { Preset }
import ./rules/samples { peel_loose }
import ./rules/workshop { Workshop }

with test_tabs

test "a leaf that's peeled in one tab is gone from the block in another" {
  set_time_limit(120s)
  first = open_bench()
  first.click("honey")
  push(first, 500ms)
  second = open_page()
  expect second.is_disabled("lemon")
  push(second, 6s)
  second.click("Peel another")
  wait(200ms)
  expect first.is_visible("Block 1 · 50 layers left") and leaf_color(first, 3) != honey
}

test "two tabs that peel the same layers at once get one leaf between them" {
  set_time_limit(120s)
  first = open_bench()
  second = open_bench()
  first.click("honey")
  wait(200ms)
  first.key_down("space")
  second.key_down("space")
  wait(1s)
  expect first.is_visible("Pushing") and second.is_visible("Pushing")
  wait(5s)
  first.key_up("space")
  second.key_up("space")
  first.click("Set it in the lantern")
  wait(2s)
  for tab in [first, second] {
    expect tab.is_visible("Block 1 · 50 layers left") and tab.count(css(".verdict")) == 0
    expect tab.count(css(".panes .stars")) == 1
  }
}

test "a tab that missed another's leaf can't put those layers back by peeling its own" {
  set_time_limit(120s)
  tab = open_bench()
  tab.click("honey")
  peeled = rehearse(tab, () => throw_away_a_leaf(tab, "apricot", 10s))
  expect tab.is_visible("Block 1 · 55 layers left")

  tab.key_down("space")
  miss(tab, peeled)
  wait(6s)
  expect tab.is_visible("Block 1 · 43 layers left") and tab.count(css(".verdict")) == 0
}

test "a leaf that's given up doesn't take the block of a lantern that another tab has moved on to" {
  set_time_limit(120s)
  first = open_bench()
  first.click("honey")
  push(first, 300ms)
  first.click("Fresh block")
  second = open_page()
  push(second, 6s)
  second.click("Peel another")
  second.click(role(:tab, "Tide"))
  first.click("Give it up")
  expect first.is_visible("Block 1 · 63 layers left")
}

test "a tab that missed a change of lantern doesn't throw away that lantern's leaf" {
  set_time_limit(120s)
  tab = open_bench()
  tab.click(role(:tab, "Tide"))
  tab.click("indigo")
  push(tab, 10s)
  tide_with_a_leaf = saved_in(tab)
  tab.click(role(:tab, "Ember"))
  tab.click("honey")
  push(tab, 6s)

  miss(tab, tide_with_a_leaf)
  tab.click("Peel another")
  expect tab.is_visible("Block 1 · 56 layers left") and tab.count(css(".verdict")) == 1
}

test "a tab that missed a change of lantern can't choose a pane that the other one hasn't got" {
  set_time_limit(120s)
  tab = open_bench()
  tab.click("honey")
  ember = saved_in(tab)
  tab.click(role(:tab, "Carnival"))
  miss(tab, ember)
  tab.click("pink")
  expect tab.texts(css(".wanted strong")) == ["honey, 5 layers"]
}

test "a tab that missed a change of lantern keeps its leaf with the lantern that it's for" {
  set_time_limit(120s)
  tab = open_bench()
  tab.click("honey")
  tab.click(role(:tab, "Tide"))
  tide = saved_in(tab)
  tab.click(role(:tab, "Ember"))
  tab.key_down("space")
  miss(tab, tide)
  wait(6s)
  tab.key_up("space")
  tab.click(role(:tab, "Ember"))
  wait(1s)
  expect tab.is_visible("It tore off short") and tab.is_visible("Block 1 · 50 layers left")
}

fn work_at_the_bench(edit other: Workshop, change: pure fn(edit Job)) {
  _ = other.decide(other.on_bench() else panic("the bench is bare"), change)
}

fn begin_a_leaf_for(edit other: Workshop, preset: Preset) {
  other.take_up(:given(preset))
  work_at_the_bench(edit other, (edit current) => {
    var peel = current.start_peel()
    peel.press()
    current.keep_progress(peel.progress())
  })
}

type Missed = another_lantern | another_leaf | another_block | bare_bench

// What another tab would save, with Ember on the bench until then.
fn save_after(tab: BrowserTab, missed: Missed) -> Workshop {
  var other = saved_in(tab)
  match missed {
    :another_lantern => other.take_up(:given(:tide))
    :another_leaf => begin_a_leaf_for(edit other, :tide)
    :another_block => {
      work_at_the_bench(edit other, (edit current) => current.replace_block())
      begin_a_leaf_for(edit other, :ember)
    }
    :bare_bench => other.take_up_own()
  }

  other
}

test "a fresh block in the middle of a push doesn't give up the leaf of another tab's lantern" {
  set_time_limit(120s)
  tab = open_bench()
  tab.key_down("space")
  wait(500ms)
  miss(tab, save_after(tab, :another_leaf))
  tab.click("Fresh block")
  expect tab.count(css("dialog")) == 0 and tab.texts(css("[aria-selected=true]")) == ["Tide"]
  tab.key_up("space")
  expect tab.is_visible("Block 1 · 63 layers left") and tab.is_disabled("aqua")
  expect tab.texts(css("li[aria-current=true]")) == ["8"] and tab.is_visible("Hold to push")

  // Ember's leaf isn't given up either.
  expect saved_in(tab).started(:given(:ember))?.progress is some(begun) and begun.split.reached > 5
}

type Blade = untouched | pushing | resting | free

fn open_honey(blade: Blade) -> BrowserTab {
  tab = open_bench()
  tab.click("honey")
  if blade != :untouched { tab.key_down("space") }
  wait(if blade == :free { 4800ms } else { 500ms })
  if blade == :resting { tab.key_up("space") }
  tab
}

fn stock(tab: BrowserTab) -> Text { tab.texts(css(".stock p")).join("") }

table stock_after(missed: Missed) -> Str {
  :another_lantern or :another_leaf => "Block 1 · 63 layers left"
  :another_block                    => "Block 2 · 55 layers left"
  :bare_bench                       => ""
}

test "whatever the blade is doing and the tab has missed, a fresh block only brings it up to date" {
  set_time_limit(240s)
  (blade, missed) = (each(Blade.all), each(Missed.all))
  tab = open_honey(blade)
  before = save_after(tab, missed)
  miss(tab, before)
  tab.click("Fresh block")
  expect tab.count(css("dialog")) == 0
  wait(1s)
  after = saved_in(tab)
  expect after.on_bench() == before.on_bench()
  expect stock(tab) == stock_after(missed)

  // Ember keeps its block, and any leaf that the other tab didn't give up.
  ember = after.job_for(:given(:ember)) else panic("Ember can't be deleted")
  expect ember.blocks_used == if missed == :another_block { 2 } else { 1 }
  expect ember.has_unsettled_leaf() == (blade != :untouched or missed == :another_block)
}

test "a verdict that a tab had missed takes the focus, even if choosing a pane brought it up" {
  set_time_limit(120s)
  tab = open_bench()
  var other = saved_in(tab)
  work_at_the_bench(edit other, (edit current) => peel_loose(edit current))
  miss(tab, other)
  tab.click("honey")
  expect tab.has_text(css(".figures"), "apricot") and tab.is_focused("Set it in the lantern")
}

test "a first push in a tab that missed a choice of pane begins no leaf, and the next is for it" {
  set_time_limit(120s)
  tab = open_bench()
  tab.click("magenta")
  miss(tab, rehearse(tab, () => tab.click("honey")))
  expect tab.texts(css(".wanted strong")) == ["magenta, 13 layers"]
  push(tab, 500ms)
  expect tab.count(css("li[aria-current=true]")) == 0
  expect tab.texts(css(".wanted strong")) == ["honey, 5 layers"]
  for pane in ["apricot", "honey", "magenta", "lemon"] { expect tab.is_enabled(pane) }
  push(tab, 500ms)
  expect tab.texts(css("li[aria-current=true]")) == ["5"]
}

test "whatever a tab has missed, its first push only brings it up to date" {
  set_time_limit(240s)
  missed = each(Missed.all)
  tab = open_honey(:untouched)
  before = save_after(tab, missed)
  miss(tab, before)
  tab.key_down("space")
  wait(500ms)
  expect not tab.is_visible("Pushing") and stock(tab) == stock_after(missed)
  tab.key_up("space")
  expect saved_in(tab) == before
}

test "another tab can't choose a pane from the moment that a leaf is begun" {
  set_time_limit(120s)
  first = open_honey(:pushing)
  second = open_page()
  expect second.is_disabled("lemon") and second.is_disabled(role(:tab, "Tide"))
  first.key_up("space")
  expect first.is_visible("honey, 5 layers") and first.texts(css("li[aria-current=true]")) == ["5"]
}

type Ending = pause | run_to_the_end | fresh_block

// A browser has no lock on its storage, so another tab's save can wipe out that of a first push.
test "a leaf doesn't go to another pane even if its save is lost, however its push ends" {
  set_time_limit(240s)
  (is_heard, ending) = each(
    (true, Ending.pause),
    (false, Ending.pause),
    (false, Ending.run_to_the_end),
    (false, Ending.fresh_block),
  )

  tab = open_honey(:pushing)
  var other = Workshop()
  work_at_the_bench(edit other, (edit current) => current.choose(3))
  if is_heard { hear(tab, other) } else { miss(tab, other) }
  wait(if ending == :run_to_the_end { 6s } else { 200ms })
  if ending == :fresh_block { tab.click("Fresh block") }
  tab.key_up("space")
  wait(200ms)
  expect saved_in(tab) == other and tab.is_visible("lemon, 11 layers")
  expect tab.count(css("li[aria-current=true]")) == 0
}
