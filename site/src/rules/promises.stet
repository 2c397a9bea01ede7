// What a player can count on, said without the rules' own arithmetic. The page calls none of this:
// each function plays a stretch of the game, so that its claim is proved for every block and every
// state of the blade. The times are written out, so a change to the blade's constants has to meet
// them.
import ./job { Job }
import ./peel { Peel, Progress, breaking_strain, tick_ms }
import ./sheet { Lane, Layers, lanes }
import ./threat { could_meet }

pub type Move = press | release | tick

pub fn make_any_move(edit peel: Peel, move: Move, lane: Lane) {
  spec before = old peel.split
  spec is_steered = move == :press and not old peel.is_pushing and old peel.tilt() != :level
  spec is_strained =
    move == :tick and old peel.is_pushing and old peel.strain + 1 >= breaking_strain

  // Both views claim to draw every flaw that the crack could meet.
  spec meets_a_shown_flaw = any flaw in before.block.flaws {
    flaw.lanes.has(lane) and could_meet(flaw, before, 1)
  }

  // The crack changes layers only because of blade angle, strain or a visible flaw. Without a flaw,
  // it's by one layer at most.
  claim if before.front[lane] is some(from) and peel.split.front[lane] is some(to) {
    to == from or meets_a_shown_flaw or ((is_steered or is_strained) and (to - from).abs() == 1)
  }

  prove every flaw in before.block.flaws {
    every rise in -1..=1 {
      if not before.is_over()
          and before.front[lane] is some(from)
          and flaw.blocks(before.reached, lane, max(from + rise, 0)) {
        could_meet(flaw, before, 1)
      }
    }
  }

  match move {
    :press => peel.press()
    :release => peel.release()
    :tick => peel.tick()
  }
}

// The block's near edge is `edge` layers high all the way across, and has no flaw.
pub fn begin_a_leaf(job: Job, edge: Layers, ticks_of_waiting: Int) -> Peel {
  proved require every lane in 0..lanes { job.block.surface.at(0, lane) == edge }
  proved require job.block.flaws.all(flaw => flaw.columns.first > 0) and not job.is_block_spent()
  proved require job.progress is none

  // The leaf begins at just the thickness of its pane's first band, however the blade was tilted.
  claim every lane in 0..lanes { result.split.leaf.at(0, lane) == job.wanted().layers[0] }

  var peel = job.start_peel()
  for _ in 0..ticks_of_waiting { peel.tick() }
  prove every lane in 0..lanes {
    peel.split.front[lane] is some(height) and height == edge - job.wanted().layers[0]
  }

  peel.press()
  peel
}

pub fn pause_for_850_ms(edit peel: Peel) {
  // That eases any strain away, and doesn't move the crack.
  claim peel.strain == 0 and identical(peel.split, old peel.split)

  peel.release()
  for tick in 0..850 / tick_ms {
    invariant peel.strain <= 170 - 2 * tick

    peel.tick()
  }
}

// Returns the crack's height in one lane as the push begins.
pub fn push_for_up_to_1600_ms(edit peel: Peel, ms: Int, lane: Lane) -> Int? {
  require ms <= 1600 and peel.strain == 0 and peel.split.block.flaws.is_empty()

  // A push from rest that's no longer than this never slips.
  claim peel.split.front[lane] is none or peel.split.front[lane] == result

  peel.press()
  height = peel.split.front[lane]
  for _ in 0..ms / tick_ms { peel.tick() }
  height
}

pub fn push_for_8400_ms(edit peel: Peel) {
  // A pushed crack never sticks, whatever is in its way.
  claim peel.split.is_over()

  peel.press()
  for tick in 0..8400 / tick_ms {
    invariant peel.split.is_over()
      or (peel.is_pushing and peel.split.reached * 7 + peel.travel >= tick)

    peel.tick()
  }
}

// What can happen to a lantern between a verdict and its next loose leaf, short of a new design.
pub type Meanwhile = choose(pane: Size) | pause(Progress) | fresh_block | set | throw_away

pub fn decide_and_take_back(edit job: Job, is_set: Bool, steps: [Meanwhile]) {
  proved require job.loose is not none

  // It's the same leaf, crack and labels, for the same pane, and every pane is as it was.
  claim job.loose == old job.loose and job.finished == old job.finished
  claim job.chosen == old job.chosen and job.panes == old job.panes
  claim if steps.is_empty() { job == old job }

  if is_set { job.set_leaf() } else { job.discard_leaf() }
  spec decided = job
  for at, step in steps {
    invariant job.last_choice == decided.last_choice and job.panes == decided.panes
    invariant at > 0 or job == decided

    match step {
      :choose(pane) => if pane < job.panes.size { job.choose(pane) }
      :pause(progress) => job.keep_progress(progress)
      :fresh_block => job.replace_block()
      :set => job.set_leaf()
      :throw_away => job.discard_leaf()
    }
  }

  job.take_back()
}
