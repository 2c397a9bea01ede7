// Saves to start a test from, and saves that come from another browser tab.
import json
import test_tabs { BrowserTab, wait }
import ../rules/block { Block }
import ../rules/job { Job }
import ../rules/samples { ember_job }
import ../rules/sheet { Sheet }
import ../rules/workshop { Workshop }
import ./playing { open_bench }

// Starts the page again from this save.
pub fn load(tab: BrowserTab, save: Str) {
  tab.store(:local, "workshop", save)
  tab.reload()
  wait(300ms)
}

// Starts the page again with these lanterns saved, and the one at `on_bench` on the bench.
pub fn load_jobs(tab: BrowserTab, jobs: [Job], on_bench: Int = 0) {
  shown = jobs[on_bench]
  own_jobs = jobs.filter_map(job => (try job.own?.serial, copy job))
  load(
    tab,
    json.fill(
      `{"design":?,"jobs":?,"own_jobs":?,"designs_made":?,"is_on_own":?,"own_serial":?}`,
      if shown.own is none { shown.preset.name } else { "ember" },
      jobs.filter(job => job.own is none),
      own_jobs,
      own_jobs.size,
      shown.own is not none,
      shown.own?.serial else 1,
    ),
  )
}

pub fn open_jobs(jobs: [Job], on_bench: Int = 0) -> BrowserTab {
  tab = open_bench()
  load_jobs(tab, jobs, on_bench: on_bench)
  tab
}

// Starts the page again with this block on the bench, for Ember's first pane.
pub fn put_on_bench(
  tab: BrowserTab,
  block: Block,
  loose: Sheet? = none,
  panes: List<Sheet?> = [none, none, none, none],
) {
  load_jobs(tab, [ember_job(block, loose, panes)])
}

pub fn saved_text(tab: BrowserTab) -> Text? { tab.stored(:local, "workshop") }

pub fn saved_in(tab: BrowserTab) -> Workshop {
  text = saved_text(tab) else return Workshop()
  json.try_decode<Workshop>(text) else panic("the save can't be read")
}

// Saves this as another browser tab would.
pub fn hear(tab: BrowserTab, other: Workshop) { tab.store(:local, "workshop", json.encode(other)) }

// The same, but this tab doesn't hear of it, and so falls behind.
pub fn miss(tab: BrowserTab, other: Workshop) {
  tab.store(:local, "workshop", json.encode(other), is_heard: false)
}

// Returns what these steps save, and puts the tab back as it was, so that it can miss them.
pub fn rehearse(tab: BrowserTab, steps: fn()) -> Workshop {
  before = saved_in(tab)
  steps()
  after = saved_in(tab)
  hear(tab, before)
  wait(200ms)
  after
}
