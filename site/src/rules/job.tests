import ./apprentice { peel_leaf }
import ./samples { dusk, peel_and_set, peel_loose }

fn mica_in(sheet: Sheet) -> Int { sheet.points.sum() }

test "four leaves fill the first lantern, and with the block they add up to what was quarried" {
  var job = Job(:ember)
  quarried = mica_in(job.block.surface)
  for pane in 0..4 {
    expect job.chosen == pane and not job.is_complete()
    peel_and_set(edit job)
  }

  expect job.is_complete() and job.stars() == 12
  expect mica_in(job.block.surface) + job.panes.filter_map(pane => pane).sum(mica_in) == quarried
}

test "the same leaf can't be lifted twice" {
  var job = Job(:ember)
  split = peel_leaf(job.block, Bands.even(12), 1)
  job.lift(split)
  job.discard_leaf()
  job.lift(split)
  expect job.loose is none and surface_height(job.block, 0) == 55 - 12
}

test "a loose leaf can be set in another pane, and is graded for that one" {
  var job = Job(:ember)
  peel_loose(edit job)
  job.choose(1)
  job.set_leaf()
  expect job.grade_of(0) is none and job.grade_of(1)?.true_color == 0 and job.chosen == 0
}

test "a block is spent once it's thinner than the pane needs, and can be replaced" {
  var job = Job(:ember)
  for _ in 0..4 {
    expect not job.is_block_spent()
    peel_loose(edit job)
    job.discard_leaf()
  }

  expect job.is_block_spent()
  job.choose(1)
  expect not job.is_block_spent()
  job.replace_block()
  expect job.blocks_used == 2 and surface_height(job.block, 0) == 55
}

test "a job reads back as it was saved, and one with a pane too few is refused" {
  var job = Job(:ember)
  peel_loose(edit job)
  expect json.try_decode<Job>(json.encode(job)) == job
  expect json.try_decode<Job>(json.encode(job).replace("ember", "tide")) is none
}

// Each tap opens one column. The second is made at this tilt, and the rest on the level.
fn tapped(job: Job, columns: Int, second_tilt: peel.Tilt) -> Peel {
  var tapping = job.start_peel()
  for column in 0..columns {
    while tapping.aim() != if column == 1 { second_tilt } else { :level } { tapping.tick() }
    tapping.press()
    tapping.release()
  }

  tapping
}

test "a saved leaf can be carried on, but not cut short or steered another way" {
  var job = Job(:ember)
  (short, saved, further) = (tapped(job, 4, :up), tapped(job, 5, :up), tapped(job, 6, :up))
  (straight, deeper) = (tapped(job, 120, :level), tapped(job, 120, :down))
  job.keep_progress(saved.progress())
  for other in [short, straight, deeper] {
    job.keep_progress(other.progress())
    job.lift(other.split)
    expect job.progress == saved.progress() and job.loose is none
  }

  job.keep_progress(further.progress())
  expect job.start_peel().progress() == further.progress()
  expect json.try_decode<Job>(json.encode(job)) == job
}

test "a design's leaf goes in at its first band, and rocks as its difficulty does" {
  var job = Job.of_design(dusk, :nocturne)
  job.choose(1)
  begun = tapped(job, 1, :level)
  expect begun.split.leaf.at(0, 0) == 8 and begun.beat == 45
}

test "a block is too thin for a pane whose thickest band is thicker than its near edge" {
  var job = Job { ..Job.of_design(dusk, :ember), block: Block { surface: Sheet.even(12) } }
  var spent = List<Bool>()
  for pane in 0..4 {
    job.choose(pane)
    spent.push(job.is_block_spent())
  }

  expect spent == [true, false, false, false]
  job.replace_block()
  expect job.block == cut_own_block(dusk, :ember, 2)
}

test "a design reads back as it was saved, and one that's outside the limits is refused" {
  job = Job.of_design(dusk, :tide)
  text = json.encode(job)
  expect json.try_decode<Job>(text) == job
  for (fair, unfair) in [("[8,11]", "[8,12]"), ("[5]", "[21]"), ("[5]", "[]"), ("Dusk", "")] {
    expect json.try_decode<Job>(text.replace(fair, unfair)) is none
  }
}

fn decide(edit job: Job, is_set: Bool) {
  if is_set { job.set_leaf() } else { job.discard_leaf() }
}

test "either choice can be taken back after a save, even one over another leaf, but only once" {
  (is_set, pane) = (each(true, false), each(0, 1))
  var job = Job(:ember)
  peel_and_set(edit job)
  peel_loose(edit job)
  job.choose(pane)
  verdict = copy job
  decide(edit job, is_set)
  job.choose(3)
  job = json.try_decode<Job>(json.encode(job)) else panic("the job doesn't read back")
  for _ in 0..2 {
    job.take_back()
    expect job == verdict
  }
}

test "a choice outlasts its block, and is final once the next leaf is loose" {
  var job = Job(:ember)
  peel_loose(edit job)
  first = copy job.loose
  job.discard_leaf()
  job.replace_block()
  job.take_back()
  expect job.loose == first and job.block == cut_block(:ember, 2)

  job.set_leaf()
  peel_loose(edit job)
  second = copy job
  job.take_back()
  expect job == second and job.panes[0] == first
}

test "a leaf that's under way waits for the new verdict, and carries on for its own pane" {
  var job = Job(:ember)
  peel_and_set(edit job)
  job.choose(3)
  (begun, further) = (tapped(job, 5, :up), tapped(job, 120, :up))
  job.keep_progress(begun.progress())
  job.take_back()
  verdict = copy job
  expect job.chosen == 0 and json.try_decode<Job>(json.encode(job)) == job
  job.keep_progress(further.progress())
  job.lift(further.split)
  expect job == verdict

  job.choose(2)
  decide(edit job, each(true, false))
  expect job.chosen == 3 and job.start_peel().progress() == begun.progress()

  // It's given up with its block, like any other.
  job.take_back()
  job.replace_block()
  job.discard_leaf()
  expect job.chosen == 2 and job.progress is none
}
