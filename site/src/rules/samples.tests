// Blocks for tests to peel, and designs to peel them for.
import json
import ./bands { Band, Bands }
import ./block { Block, Flaw, FlawKind, Span }
import ./design { Design }
import ./job { Job }
import ./sheet { Layers, Sheet }

pub fn flat_block(flaws: List<Flaw> = []) -> Block { Block { surface: Sheet.even(50), flaws } }

// Its surface drops from 50 to `then` at column 40.
pub fn stepped_block(then: Layers) -> Block {
  Block { surface: Sheet.of((column, _) => if column < 40 { 50 } else { then }) }
}

// It covers columns 30 to 33 and lanes 4 to 13.
pub fn flaw(kind: FlawKind, lowest: Layers, highest: Layers) -> Flaw {
  Flaw {
    kind,
    columns: Span { first: 30, last: 33 },
    lanes: Span { first: 4, last: 13 },
    heights: Span { first: lowest, last: highest },
  }
}

pub fn own_design(panes: List<List<Band>>, serial: u32 = 1) -> Design {
  Design { serial, name: "Dusk", panes: panes.map(layers => Bands { layers }) }
}

// Its thickest bands add up to 41 layers.
pub const dusk = own_design([[11, 12, 13], [8, 11], [12, 11, 10, 9, 8], [5]])

// A design at Ember's pace, with these leaves in its first panes, and a block that has no flaws.
// Only a save can make such a lantern.
pub fn own_job(design: Design, leaves: List<Sheet?> = [], surface: Sheet = Sheet.even(55)) -> Job {
  panes = List.filled_by(design.panes.size, pane => try leaves.get(pane))
  block = Block { surface }
  saved = json.fill(`{"design":"ember","own":?,"block":?,"panes":?}`, design, block, panes)
  json.try_decode<Job>(saved) else panic("the sample isn't a lantern")
}
