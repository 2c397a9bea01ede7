import test_tabs { BrowserTab, css, role }
import ./helpers/playing { open_bench, push, throw_away_a_leaf }
import ./helpers/saves { load, open_jobs, saved_text }
import ./rules/design { Design }
import ./rules/samples { filled, own_design, peel_and_set }

with test_tabs

test "what was peeled for one lantern stays gone while another is worked on" {
  set_time_limit(120s)
  tab = open_bench()
  throw_away_a_leaf(tab, "honey", 6s)
  tab.click(role(:tab, "Tide"))
  expect tab.is_visible("Block 1 · 63 layers left")
  throw_away_a_leaf(tab, "indigo", 8s)
  tab.reload()
  expect tab.is_visible("Block 1 · 56 layers left")
  tab.click(role(:tab, "Ember"))
  expect tab.is_visible("Block 1 · 50 layers left")
}

test "a save that can't be read gives a fresh start" {
  set_time_limit(120s)
  tab = open_bench()
  load(tab, `{"design":"ember","jobs":[{"design":"ember"}]}`)
  expect tab.is_visible("Block 1 · 55 layers left")
}

test "the game goes on when the browser has no room to save it" {
  set_time_limit(120s)
  tab = open_bench()
  tab.set_storage_full(true)
  tab.click("honey")
  push(tab, 6s)
  tab.click("Set it in the lantern")
  expect tab.is_visible("Block 1 · 50 layers left") and tab.count(css(".panes .stars")) == 1
}

test "a leaf that can't be saved still keeps its lantern on the bench, and its pane" {
  set_time_limit(120s)
  tab = open_bench()
  tab.set_storage_full(true)
  tab.key_down("space")
  expect tab.is_disabled(role(:tab, "Tide")) and tab.is_disabled("honey")
  tab.key_up("space")
  expect tab.is_disabled(role(:tab, "Tide")) and tab.is_disabled("honey")
}

// Every lantern is full, each design has eight panes of five bands, and the last has the bench.
fn open_fullest_workshop(has_replaced: Bool) -> BrowserTab {
  designs = List.filled_by(4, at => {
    design = own_design(List.filled(8, [20, 17, 14, 17, 20]), serial: u32(at + 1))
    Job.of_design(Design { ..design, name: "W".repeat(23) + "{at}" }, :carnival)
  })

  var jobs = (Preset.all.map(preset => Job(preset)) + designs).map(job => filled(job, foresight: 0))
  if has_replaced {
    for edit job in jobs {
      peel_and_set(edit job, foresight: 0)
      job.replace_block()
    }
  }

  open_jobs(jobs, on_bench: jobs.size - 1)
}

test "the fullest workshop loads, can be peeled in, and takes a fifth of the browser's room at most" {
  set_time_limit(240s)

  // Each lantern may also remember a leaf that was replaced. Chromium has room for 5 MiB.
  (has_replaced, limit) = each((false, 1_000_000), (true, 5 * 1024 * 1024 / 5))
  tab = open_fullest_workshop(has_replaced)
  expect tab.count(css(".designs .tally")) == 4 and tab.count(css(".panes .stars")) == 8
  push(tab, 500ms)
  tab.reload()
  expect tab.is_disabled("Change design") and tab.has_text(css(".stock"), "110 layers left")
  expect (saved_text(tab)?.size else panic("nothing is saved")) < limit
  tab.click("Take it back")
  tab.reload()
  expect tab.is_visible("Your next leaf is waiting.")
  expect tab.count(css(".panes .stars")) == if has_replaced { 8 } else { 7 }
}
