// A player that peels by itself, with the same button as anyone else. It makes the lantern on the
// title screen, and shows the tests that every lantern can be made well.
import ./bands { Bands }
import ./block { Block }
import ./course { best_tilt, warning_strain }
import ./peel { Peel }
import ./split { Split }

// It steers round the flaws that are within `foresight` columns, so with none it hits them all.
pub fn peel_leaf(take block: Block, wanted: Bands, foresight: Int) -> Split {
  var peel = Peel(block, wanted.at(0), 10)
  while not peel.split.is_over() {
    band = wanted.at(peel.split.next_column())
    tilt = if peel.has_begun() { best_tilt(peel.split, band, foresight) } else { :level }
    if tilt != :level or not peel.is_pushing or peel.strain >= warning_strain {
      peel.release()
      while peel.strain > 0 or peel.aim() != tilt { peel.tick() }
      peel.press()
    } else {
      column = peel.split.reached
      while peel.split.reached == column { peel.tick() }
    }
  }

  peel.split
}
