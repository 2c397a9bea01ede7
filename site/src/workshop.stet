// The lanterns that have been worked on, which the browser keeps between visits.
import json { Json }
import storage
import ./rules/designs { Design }
import ./rules/job { Job }
import ./rules/peel { Progress }
import ./rules/split { Split }

data Workshop { design: Design = :ember, jobs: List<Job> = [] }
Workshop is Json

fn Workshop.started(self, design: Design) -> Job? {
  @jobs.first_where(kept => kept.design == design)
}

fn Workshop.job_for(self, design: Design) -> Job {
  claim result.design == design
  claim if @started(design) is some(kept) { result == kept }

  @started(design) else Job(design)
}

fn Workshop.work(edit self, design: Design, change: pure fn(edit Job)) {
  var current = @job_for(design)
  change(edit current)
  @keep(current)
}

// Carries out a decision that the player made while looking at `seen`.
fn Workshop.decide(edit self, seen: Job, change: pure fn(edit Job)) {
  // Another tab may have changed the bench since, and what's there now isn't what they meant.
  claim if old @job_for(@design) != seen { identical(self, old self) }

  if @job_for(@design) == seen { @work(@design, change) }
}

fn Workshop.keep(edit self, take latest: Job) {
  // No lantern goes back to an older block or to a new one, which would undo what was peeled.
  claim @started(latest.design) == latest and @design == old @design
  claim every design: Design {
    design == latest.design or @started(design) == (old self).started(design)
  }

  @jobs.retain(other => other.design != latest.design)
  @jobs.push(latest)
}

live saved = storage.slot("workshop", Workshop {})

pub live is_new = @saved.found is none

// The lantern that's on the bench.
pub live job = @saved.value.job_for(@saved.value.design)

// A leaf belongs to the lantern that it was peeled for, even if another tab has moved on.
pub fn keep_progress(progress: Progress) {
  design = @job.design
  @saved.change(it => it.work(design, (edit current) => current.keep_progress(progress)))
}

pub fn lift(split: Split) {
  design = @job.design
  @saved.change(it => it.work(design, (edit current) => current.lift(split)))
}

pub fn choose(pane: Int) {
  seen = @job
  @saved.change(it => it.decide(seen, (edit current) => current.choose(pane)))
}

pub fn set_leaf() {
  seen = @job
  @saved.change(it => it.decide(seen, (edit current) => current.set_leaf()))
}

pub fn discard_leaf() {
  seen = @job
  @saved.change(it => it.decide(seen, (edit current) => current.discard_leaf()))
}

// This may wait for the player to confirm it, so it's told what they were asked about.
pub fn replace_block(seen: Job) {
  @saved.change(it => it.decide(seen, (edit current) => current.replace_block()))
}

pub fn take_up(design: Design) { @saved.change(it => it.design = design) }

pub fn stars_for(design: Design) -> Int { @saved.value.started(design)?.stars() else 0 }
