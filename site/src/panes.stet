// The lantern's panes, to choose among.
import ./bench
import ./gauges { Swatch }
import ./stars { Stars }
import ./words { name_bands }
import ./workshop

pub view Panes() {
  <div class="panes" role="group" aria-label="Panes">
    for pane, wanted in workshop.job.bands() key pane {
      <button
        id="pane-{pane}"
        class.is-banded={wanted.is_banded()}
        data-tip={if wanted.is_banded() { name_bands(wanted) } else { none }}
        aria-pressed={pane == workshop.job.chosen}
        disabled={bench.is_blade_in}
        on.click={choose(pane)}
      >
        <span class="bands">
          for band, thickness in wanted.layers key band { <Swatch thickness={thickness}/> }
        </span>
        <span class="name" class.sr-only={wanted.is_banded()}>{name_bands(wanted)}</span>
        if workshop.job.grade_of(pane) is some(earned) {
          <span class="earned">
            <Stars count={earned.stars()}/>
            // A change of design changes the grade, and no verdict is there to say so.
            if workshop.job.own is not none { <small>"{earned.true_color}%"</small> }
          </span>
        }
      </button>
    }
  </div>
}

// A choice can bring up a button that takes the focus, where Space would give up the block or the
// leaf. So the focus goes back to the pane, unless the tab has just caught up with a new verdict.
fn choose(pane: Int) {
  was_loose = workshop.job.loose is not none
  workshop.choose(pane)
  if was_loose or workshop.job.loose is none { Window.focus("pane-{pane}") }
}
