// The workshop as the browser keeps it, between visits and across its tabs. Its rules are in
// rules/workshop.stet.
import storage
import ./rules/design { Refusal }
import ./rules/draft { Draft }
import ./rules/job { Job, Key }
import ./rules/peel { Progress }
import ./rules/presets { Preset }
import ./rules/workshop { Workshop }

live saved = storage.slot("workshop", Workshop())

pub live is_new = @saved.found is none
pub live is_on_own = @saved.value.is_on_own
pub live own_jobs = @saved.value.own_jobs.values()
pub live is_bare = @is_on_own and @own_jobs.is_empty()

// The lantern that's on the bench. Nothing shows it while the bench is bare.
pub live job = @saved.value.on_bench() else Job(@saved.value.preset)

// Changes the newest save, which may be ahead of this tab. So the change is also given the lantern
// that this tab is showing.
fn save<T: Owned>(change: pure fn(edit Workshop, Job) -> T) -> T {
  seen = @job
  @saved.change(it => change(edit it, seen))
}

fn decide(change: pure fn(edit Job)) { _ = save((edit it, seen) => it.decide(seen, change)) }

pub fn choose(pane: Int) { decide((edit current) => current.choose(pane)) }

pub fn set_leaf() { decide((edit current) => current.set_leaf()) }

pub fn discard_leaf() { decide((edit current) => current.discard_leaf()) }

pub fn begin_leaf(progress: Progress) -> Job? {
  save((edit it, seen) => it.begin_leaf(seen, progress))
}

pub fn keep_progress(progress: Progress) {
  save((edit it, seen) => it.carry_on(seen, progress, is_lifted: false))
}

pub fn lift(ended: Progress) {
  save((edit it, seen) => it.carry_on(seen, ended, is_lifted: true))
}

pub fn take_back(crack: Progress?) { _ = save((edit it, seen) => it.take_back(seen, crack)) }

pub fn put_down(crack: Progress?) -> Job? { save((edit it, seen) => it.put_down(seen, crack)) }

// This may wait for the player to confirm it, so it's told what they were asked about.
pub fn replace_block(seen: Job) {
  _ = @saved.change(it => it.decide(seen, (edit current) => current.replace_block()))
}

pub fn take_up(key: Key) { @saved.change(it => it.take_up(key)) }

pub fn take_up_own() { @saved.change(it => it.take_up_own()) }

pub fn save_design(draft: Draft) -> Refusal? {
  shown = @saved.value
  @saved.change(it => match draft.seen {
    some(seen) => it.change_design(shown, draft, seen)
    none => it.add_design(shown, draft)
  })
}

pub fn delete_design(seen: Job) -> Refusal? {
  shown = @saved.value
  @saved.change(it => it.delete_design(shown, seen))
}

pub fn stars_for(preset: Preset) -> Int { @saved.value.started(:given(preset))?.stars() else 0 }
