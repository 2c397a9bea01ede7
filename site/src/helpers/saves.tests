// Saves to start a test from.
import json
import test_tabs { BrowserTab, wait }
import ../rules/block { Block }
import ../rules/job { Job }
import ../rules/samples { ember_job }
import ../rules/sheet { Sheet }
import ./playing { open_bench }

// Starts the page again from this save.
pub fn load(tab: BrowserTab, save: Str) {
  tab.store(:local, "workshop", save)
  tab.reload()
  wait(300ms)
}

// Starts the page again with these lanterns saved, and the one at `on_bench` on the bench.
pub fn load_jobs(tab: BrowserTab, jobs: [Job], on_bench: Int = 0) {
  shown = jobs[on_bench]
  own_jobs = jobs.filter_map(job => (try job.own?.serial, copy job))
  load(
    tab,
    json.fill(
      `{"design":?,"jobs":?,"own_jobs":?,"designs_made":?,"is_on_own":?,"own_serial":?}`,
      if shown.own is none { shown.preset.name } else { "ember" },
      jobs.filter(job => job.own is none),
      own_jobs,
      own_jobs.size,
      shown.own is not none,
      shown.own?.serial else 1,
    ),
  )
}

pub fn open_jobs(jobs: [Job], on_bench: Int = 0) -> BrowserTab {
  tab = open_bench()
  load_jobs(tab, jobs, on_bench: on_bench)
  tab
}

// Starts the page again with this block on the bench, for Ember's first pane.
pub fn put_on_bench(
  tab: BrowserTab,
  block: Block,
  loose: Sheet? = none,
  panes: List<Sheet?> = [none, none, none, none],
) {
  load_jobs(tab, [ember_job(block, loose, panes)])
}
