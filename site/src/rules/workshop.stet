// All of the lanterns that have been worked on, and which of them has the bench.
import json { Json }
import ./design { Refusal, most_designs }
import ./draft { Draft }
import ./job { Job, Key, keeps_the_offer }
import ./peel { Progress }
import ./presets { Preset }

// The player's designs are kept by serial number. The bench has `preset`, unless `is_on_own`. Then
// it has design number `own_serial`, or is bare if there are none.
pub type Workshop {
  pub readonly preset: Preset = :ember,
  jobs: List<Job> = [],
  pub readonly own_jobs: Map<u32, Job> = Map(),
  designs_made: u32 = 0,
  pub readonly is_on_own: Bool = false,
  own_serial: u32 = 0,
}
  claim every kept in @jobs { kept.own is none }
  claim every serial, kept in @own_jobs { kept.key() == :own(serial) and serial <= @designs_made }
  claim @own_jobs.size <= most_designs and (@own_jobs.is_empty() or @own_jobs.has(@own_serial))

// Saves have always called the preset "design".
pub Workshop is Json { preset as "design" }

pub fn Workshop.new() -> Workshop { Workshop {} }

pub fn Workshop.started(self, key: Key) -> Job? {
  match key {
    :given(preset) => @jobs.first_where(kept => kept.preset == preset)
    :own(serial) => @own_jobs.get(serial)
  }
}

// It's none for a design that has been deleted.
pub fn Workshop.job_for(self, key: Key) -> Job? {
  claim if result is some(found) { found.key() == key } else { key is :own(_) }
  claim if @started(key) is some(kept) { result == kept }

  if @started(key) is some(kept) { return kept }
  if key is :given(preset) { Job(preset) } else { none }
}

pub fn Workshop.on_bench(self) -> Job? {
  @job_for(if @is_on_own { :own(@own_serial) } else { :given(@preset) })
}

// Whether every lantern but this one is just as it was.
spec fn changes_only(key: Key, before: Workshop, after: Workshop) -> Bool {
  every other: Key {
    other == key or after.started(other) == before.started(other)
  }
}

// `seen` is the lantern that the player was looking at. Another browser tab may have changed the
// bench since, and then what's there now isn't what they meant.
//
// Each method that asks this answers with the lantern on the bench as it leaves it, or with none if
// the bench wasn't as the player saw it.
fn Workshop.is_as_seen(self, seen: Job) -> Bool { @on_bench() == seen }

fn Workshop.work(edit self, key: Key, change: pure fn(edit Job)) {
  var current = @job_for(key) else return
  change(edit current)
  @keep(current)
}

// Carries out a decision, unless the bench isn't as the player saw it.
pub fn Workshop.decide(edit self, seen: Job, change: pure fn(edit Job)) -> Job? {
  claim if old @on_bench() != seen { result is none and identical(self, old self) }

  if not @is_as_seen(seen) { return none }
  @work(seen.key(), change)
  @on_bench()
}

// Saves a leaf at its first push, which fixes its pane and its bands in every tab.
pub fn Workshop.begin_leaf(edit self, seen: Job, progress: Progress) -> Job? {
  claim (result is none) == (old @on_bench() != seen)
  claim if result is none { identical(self, old self) }
  claim if result is not none and seen.accepts(progress.split) {
    @on_bench() is some(now)
      and now.key() == seen.key()
      and now.chosen == seen.chosen
      and now.progress == progress
  }

  @decide(seen, (edit current) => current.keep_progress(progress))
}

// Saves more of the leaf that the blade is in, even if another tab has moved on.
pub fn Workshop.carry_on(edit self, seen: Job, progress: Progress, is_lifted: Bool) {
  // It's never saved for any other lantern or pane.
  claim identical(self, old self) or @started(seen.key())?.chosen == seen.chosen
  claim changes_only(seen.key(), old self, self)

  // Another pane can have been chosen only if the save of the leaf's first push was lost.
  if @job_for(seen.key())?.chosen != seen.chosen { return }
  @work(seen.key(), (edit current) => {
    current.keep_progress(progress)
    if is_lifted { current.lift(progress.split, marks: progress.marks) }
  })
}

// `crack` is the leaf that the blade is in, which in the middle of a push is more than is saved.
pub fn Workshop.take_back(edit self, seen: Job, crack: Progress?) -> Job? {
  claim (result is none) == (old @on_bench() != seen)
  claim if result is none { identical(self, old self) }
  claim if old @on_bench() == seen and seen.last_choice is not none {
    @on_bench() is some(now) and now.key() == seen.key() and now.loose is not none
  }

  claim changes_only(seen.key(), old self, self)

  @decide(seen, (edit current) => {
    if crack is some(progress) { current.keep_progress(progress) }
    current.take_back()
  })
}

// Saves the leaf that the blade is in, and lifts it if it's free. What has been peeled stays
// peeled, so unlike a decision, this is done even if the bench isn't as the player saw it.
pub fn Workshop.put_down(edit self, seen: Job, crack: Progress?) -> Job? {
  claim (result is none) == (old @on_bench() != seen)
  claim if result is some(now) {
    @on_bench() == now and now.key() == seen.key() and now.blocks_used == seen.blocks_used
  }

  claim changes_only(seen.key(), old self, self)

  // The save would hide the answer, so the question comes first.
  was_as_seen = @is_as_seen(seen)
  if crack is some(progress) {
    @carry_on(seen, progress, is_lifted: progress.split.is_over())
  }

  if was_as_seen { @on_bench() } else { none }
}

fn Workshop.keep(edit self, take latest: Job) {
  require latest.own is none or @started(latest.key()) is not none

  // No lantern goes back to an older block or to a new one, which would undo what was peeled.
  claim @started(latest.key()) == latest
  claim changes_only(latest.key(), old self, self)

  claim identical(self, Workshop { ..old self, jobs: @jobs, own_jobs: @own_jobs })

  match latest.key() {
    :given(preset) => {
      @jobs.retain(other => other.preset != preset)
      @jobs.push(latest)
    }
    :own(serial) => @own_jobs[serial] = latest
  }
}

pub fn Workshop.take_up(edit self, key: Key) {
  @is_on_own = key is :own(_)
  match key {
    :given(preset) => @preset = preset
    :own(serial) => if @own_jobs.has(serial) { @own_serial = serial }
  }
}

// Goes back to the design that was last on the bench.
pub fn Workshop.take_up_own(edit self) { @is_on_own = true }

// `shown` is the workshop as this tab last heard of it.
pub fn Workshop.add_design(edit self, shown: Workshop, draft: Draft) -> Refusal? {
  require @designs_made < u32.max_value()
  spec serial = old @designs_made + 1
  claim (result is none)
    == (old self == shown and old @own_jobs.size < 4 and draft.to_design(serial) is not none)
  claim if result is not none { identical(self, old self) }
  claim if result is none and draft.to_design(serial) is some(design) {
    (old self).started(:own(serial)) is none
      and @started(:own(serial)) == Job.of_design(design, draft.difficulty)
  }

  claim changes_only(:own(serial), old self, self)

  if @own_jobs.size == most_designs { return :no_room }
  if self != shown { return :behind }
  design = draft.to_design(@designs_made + 1) else return :outside_limits

  // Another tab may have begun a leaf while the editor was open, and that keeps the bench.
  is_bench_kept = @on_bench()?.has_leaf_under_way() else false
  @designs_made = design.serial
  @own_jobs[design.serial] = Job.of_design(design, draft.difficulty)
  if @own_jobs.size == 1 { @own_serial = design.serial }
  if not is_bench_kept { @take_up(:own(design.serial)) }
  none
}

// What stands in the way of changing a design that the player saw as `seen`.
fn Workshop.objection(self, shown: Workshop, seen: Job) -> Refusal? {
  claim (result is none)
    == (self == shown
      and @started(seen.key()) == seen
      and seen.progress is none
      and seen.loose is none)

  current = @started(seen.key()) else return :deleted

  // The verdict comes first, since a leaf that's set aside can't be finished before it.
  if current.loose is not none { return :awaiting_verdict }
  if current.has_leaf_under_way() { return :under_way }
  if self != shown or current != seen { :behind } else { none }
}

fn serial_of(job: Job) -> u32 {
  job.own?.serial else panic("the five lanterns can't be changed")
}

pub fn Workshop.change_design(edit self, shown: Workshop, draft: Draft, seen: Job) -> Refusal? {
  proved require draft.seen == seen
  spec design = draft.to_design(serial_of(seen))
  claim (result is none) == ((old self).objection(shown, seen) is none and design is not none)
  claim if result is not none { identical(self, old self) }
  claim changes_only(seen.key(), old self, self)

  // The lantern gets the draft's name and bands. It keeps its block, its difficulty, and the leaf
  // of each pane that's still in the draft.
  claim if result is none {
    @started(seen.key()) is some(changed)
      and changed.own == design
      and changed.block == seen.block
      and changed.blocks_used == seen.blocks_used
      and changed.preset == seen.preset
      and keeps_the_offer(seen, changed, draft.origins())
      and every at, pane in draft.panes {
        changed.panes[at] == if pane.origin is some(was) { seen.panes[was] } else { none }
      }
  }

  if @objection(shown, seen) is some(refusal) { return refusal }
  redrawn = draft.to_design(serial_of(seen)) else return :outside_limits
  var changed = copy seen
  changed.redesign(redrawn, draft.origins())
  @keep(changed)
  none
}

pub fn Workshop.delete_design(edit self, shown: Workshop, seen: Job) -> Refusal? {
  claim result == (old self).objection(shown, seen)
  claim if result is none { @started(seen.key()) is none } else { identical(self, old self) }
  claim changes_only(seen.key(), old self, self)

  if @objection(shown, seen) is some(refusal) { return refusal }
  serial = serial_of(seen)
  @own_jobs.retain((other, _) => other != serial)
  if @own_serial == serial { @own_serial = @own_jobs.keys().first() else 0 }
  none
}
