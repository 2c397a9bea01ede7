// The lanterns that have been worked on, which the browser keeps between visits.
import json { Json }
import storage
import ./rules/designs { Design }
import ./rules/job { Job }
import ./rules/split { Split }

data Workshop { design: Design = :ember, jobs: List<Job> = [] }
Workshop is Json

fn Workshop.job_for(self, design: Design) -> Job {
  @jobs.first_where(started => started.design == design) else Job(design)
}

fn Workshop.work(edit self, change: pure fn(edit Job)) {
  var current = @job_for(@design)
  change(edit current)
  @jobs.retain(other => other.design != current.design)
  @jobs.push(current)
}

live saved = storage.slot("workshop", Workshop {})

pub live is_new = @saved.found is none

// The lantern that's on the bench.
pub live job = @saved.value.job_for(@saved.value.design)

pub fn lift(split: Split) {
  @saved.change(it => it.work((edit current) => current.lift(split)))
}

pub fn choose(pane: Int) {
  @saved.change(it => it.work((edit current) => current.choose(pane)))
}

pub fn set_leaf() {
  @saved.change(it => it.work((edit current) => current.set_leaf()))
}

pub fn discard_leaf() {
  @saved.change(it => it.work((edit current) => current.discard_leaf()))
}

pub fn replace_block() {
  @saved.change(it => it.work((edit current) => current.replace_block()))
}

pub fn take_up(design: Design) { @saved.change(it => it.design = design) }

pub fn stars_for(design: Design) -> Int {
  @saved.value.jobs.first_where(started => started.design == design)?.stars() else 0
}
