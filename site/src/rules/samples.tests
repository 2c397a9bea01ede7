// Blocks for tests to peel, designs to peel them for, and lanterns that are part of the way there.
import json
import ./apprentice { peel_leaf }
import ./bands { Band, Bands }
import ./block { Block, Flaw, FlawKind, Span }
import ./design { Design }
import ./job { Job }
import ./sheet { Layers, Sheet }

pub fn flat_block(flaws: List<Flaw> = []) -> Block { Block { surface: Sheet.even(50), flaws } }

// Its surface drops from 50 to `then` at column 40.
pub fn stepped_block(then: Layers) -> Block {
  Block { surface: Sheet.of((column, _) => if column < 40 { 50 } else { then }) }
}

// It covers columns 30 to 33 and lanes 4 to 13.
pub fn flaw(kind: FlawKind, lowest: Layers, highest: Layers) -> Flaw {
  Flaw {
    kind,
    columns: Span { first: 30, last: 33 },
    lanes: Span { first: 4, last: 13 },
    heights: Span { first: lowest, last: highest },
  }
}

pub fn own_design(panes: List<List<Band>>, serial: u32 = 1) -> Design {
  Design { serial, name: "Dusk", panes: panes.map(layers => Bands { layers }) }
}

// Its thickest bands add up to 41 layers.
pub const dusk = own_design([[11, 12, 13], [8, 11], [12, 11, 10, 9, 8], [5]])

// A design at Ember's pace, with these leaves in its first panes, and a block that has no flaws.
// Only a save can make such a lantern.
pub fn own_job(design: Design, leaves: List<Sheet?> = [], surface: Sheet = Sheet.even(55)) -> Job {
  panes = List.filled_by(design.panes.size, pane => try leaves.get(pane))
  block = Block { surface }
  saved = json.fill(`{"design":"ember","own":?,"block":?,"panes":?}`, design, block, panes)
  json.try_decode<Job>(saved) else panic("the sample isn't a lantern")
}

// Ember, with its first pane chosen, which wants 12 layers. Only a save can make this one too.
pub fn ember_job(block: Block, loose: Sheet?, panes: List<Sheet?>) -> Job {
  saved = json.fill(`{"design":"ember","block":?,"panes":?,"loose":?}`, block, panes, loose)
  json.try_decode<Job>(saved) else panic("the sample isn't a lantern")
}

// The apprentice peels a leaf for the chosen pane. With no `foresight`, it hits every flaw.
pub fn peel_loose(edit job: Job, foresight: Int = 1) {
  job.lift(peel_leaf(job.block, job.wanted(), foresight))
}

pub fn peel_and_set(edit job: Job, foresight: Int = 1) {
  peel_loose(edit job, foresight: foresight)
  job.set_leaf()
}

// The lantern with a leaf in every pane, and a fresh block.
pub fn filled(take job: Job, foresight: Int = 1) -> Job {
  while not job.is_complete() {
    if job.is_block_spent() { job.replace_block() }
    peel_and_set(edit job, foresight: foresight)
  }

  job.replace_block()
  job
}
