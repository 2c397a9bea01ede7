import ./course { surface_height }
import ./samples { dusk, own_design, own_job, peel_and_set, peel_loose }

fn draft_of(panes: List<List<Band>>, name: Str = "Dusk") -> Draft {
  Draft {
    name,
    difficulty: :ember,
    panes: panes.map(layers => DraftPane { bands: Bands { layers } }),
  }
}

fn save(edit job: Job, draft: Draft) {
  job.redesign(draft.to_design(1) else panic("the draft is refused"), draft.origins())
}

test "the editor's first design can be saved, and made from one block with every star" {
  var job = Job.of_design(Draft().to_design(1) else panic("the draft is refused"), :ember)
  while not job.is_complete() { peel_and_set(edit job) }
  expect job.stars() == 18 and job.bands().all(bands => bands.is_banded())
}

test "a step of four layers is refused, with its pane and band, and one of three isn't" {
  expect draft_of([[5], [8, 12], [5], [9, 8, 4]]).problems()
    == [:steep_step(1, 1), :steep_step(3, 2)]
  expect draft_of([[5], [8, 11], [5], [9, 8, 5]]).problems().is_empty()
}

test "a name is trimmed, and then has 1 to 24 characters" {
  for (name, problem) in [
    ("   ", some(Problem.no_name)),
    ("\u{a0}\u{3000}", :no_name),
    ("x".repeat(25), Problem.long_name(25)),
    ("  {"é".repeat(24)} ", none),
    ("x", none),
  ] {
    expect draft_of(List.filled(4, [5]), name: name).problems().first() == problem
  }

  expect draft_of(List.filled(4, [5]), name: " Blue hour ").to_design(1)?.name == "Blue hour"
}

test "a design has 4 to 8 panes, and a pane 1 to 5 bands" {
  for count in 3..=9 {
    expect (draft_of(List.filled(count, [5])).to_design(1) is none) == (count is 3 | 9)
  }

  var draft = draft_of([[5, 6]])
  for _ in 0..6 { draft.add_band(0) }
  expect draft.bands() == [Bands { layers: [5, 6, 6, 6, 6] }]
  for _ in 0..6 { draft.remove_band(0) }
  expect draft.bands() == [Bands.even(5)]
}

test "a draft is refused just when it has a problem to show" (name: Text, panes: List<Bands>) {
  for count in 0..=min(panes.size, 9) {
    draft = draft_of(panes[..count].map(bands => bands.layers), name: name)
    expect (draft.to_design(1) is none) == not draft.problems().is_empty()
  }
}

test "a leaf is graded afresh when its pane's bands change, and the block stays as it is" {
  var job = own_job(dusk)
  peel_and_set(edit job)
  perfect = copy job
  expect job.grade_of(0)?.true_color == 100 and surface_height(job.block, 0) == 44

  var draft = Draft.of(job)
  draft.remove_band(0)
  save(edit job, draft)
  expect job.grade_of(0)?.true_color == 50 and job.stars() == 1 and job.block == perfect.block

  draft.add_band(0)
  draft.set_band(0, 2, 13)
  save(edit job, draft)
  expect job == perfect
}

type Edit = add_pane | remove_pane(u8) | add_band(u8) | remove_band(u8) | set_band(u8, Band)

// The model keeps each leaf beside its bands, so it can't take one for another pane's.
test "through any edits, each pane keeps its own bands and leaf" (edits: List<Edit>, chosen: u8) {
  var model: List<(List<Band>, Sheet?)> = [
    ([3], Sheet.even(3)),
    ([4, 5], Sheet.even(4)),
    ([6], none),
    ([7, 8, 9], Sheet.even(7)),
    ([3], Sheet.even(10)),
  ]

  var before = own_job(own_design(model.map(pane => pane.0)), leaves: model.map(pane => pane.1))
  before.choose(chosen % 5)
  var draft = Draft.of(before)
  for step in edits {
    match step {
      :add_pane => {
        draft.add_pane()
        model.push(([8, 9, 10], none))
      }
      :remove_pane(at) => if model.size > 1 {
        draft.remove_pane(at % model.size)
        model.remove(at % model.size)
      }
      :add_band(at) => {
        draft.add_band(at % model.size)
        edit layers = model[at % model.size].0
        if layers.size < 5 { layers.push(layers[layers.size - 1]) }
      }
      :remove_band(at) => {
        draft.remove_band(at % model.size)
        edit layers = model[at % model.size].0
        layers.truncate(max(layers.size - 1, 1))
      }
      :set_band(at, thickness) => {
        draft.set_band(at % model.size, 0, thickness)
        model[at % model.size].0[0] = thickness
      }
    }

    var job = copy before
    job.redesign(draft.to_design(1) else continue, draft.origins())
    expect job.bands().map(bands => bands.layers) == model.map(pane => pane.0)
    expect job.panes == model.map(pane => pane.1) and job.block == before.block
  }
}

test "the chosen pane stays chosen when an earlier one goes, and else the neediest is" {
  var job = Job.of_design(own_design([[3], [4], [5], [6], [7], [8]]), :ember)
  peel_and_set(edit job)
  job.choose(4)
  for (removed, wanted) in [(1, 7), (3, 5)] {
    var draft = Draft.of(job)
    draft.remove_pane(removed)
    save(edit job, draft)
    expect job.wanted().at(0) == wanted
  }
}

// The third of five panes held a leaf of 9 layers, and its next has been set or thrown away.
fn after_a_choice(is_set: Bool) -> Job {
  var job = own_job(own_design([[3], [4], [5], [6], [7]]), leaves: [none, none, Sheet.even(9)])
  job.choose(2)
  peel_loose(edit job)
  if is_set { job.set_leaf() } else { job.discard_leaf() }
  job
}

fn take_back_without(edit job: Job, pane: Int) {
  var draft = Draft.of(job)
  draft.remove_pane(pane)
  save(edit job, draft)
  job.take_back()
}

test "the last choice follows its pane when an earlier one is removed" {
  var job = after_a_choice(each(true, false))
  take_back_without(edit job, 0)
  expect job.loose == Sheet.even(5) and job.chosen == 1
  expect job.panes == [none, Sheet.even(9), none, none]
}

test "a leaf that was set goes with its pane, and one that was thrown away can still come back" {
  is_set = each(true, false)
  var job = after_a_choice(is_set)
  take_back_without(edit job, 2)
  expect job.loose == if is_set { none } else { Sheet.even(5) }
  expect job.chosen == 0 and job.panes == [none, none, none, none]
}
