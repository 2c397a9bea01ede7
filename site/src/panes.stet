// The lantern's panes, to choose among, and the block that they're peeled from.
import widgets/dialog
import ./bench
import ./gauges { Swatch }
import ./rules/course { surface_height }
import ./verdict { Stars }
import ./words { name_bands }
import ./workshop

pub view Panes() {
  <div class="panes" role="group" aria-label="Panes">
    for pane, wanted in workshop.job.bands() key pane {
      <button
        id="pane-{pane}"
        class.is-banded={wanted.is_banded()}
        data-tip={if wanted.is_banded() { name_bands(wanted) } else { none }}
        aria-pressed={pane == workshop.job.chosen}
        disabled={bench.is_blade_in}
        on.click={choose(pane)}
      >
        <span class="bands">
          for band, thickness in wanted.layers key band { <Swatch thickness={thickness}/> }
        </span>
        <span class="name" class.sr-only={wanted.is_banded()}>{name_bands(wanted)}</span>
        if workshop.job.grade_of(pane) is some(earned) {
          <span class="earned">
            <Stars count={earned.stars()}/>
            // A change of design changes the grade, and no verdict is there to say so.
            if workshop.job.own is not none { <small>"{earned.true_color}%"</small> }
          </span>
        }
      </button>
    }
  </div>
}

// A choice can bring up a button that takes the focus, where Space would give up the block or the
// leaf. So the focus goes back to the pane, unless the tab has just caught up with a new verdict.
fn choose(pane: Int) {
  was_loose = workshop.job.loose is not none
  workshop.choose(pane)
  if was_loose or workshop.job.loose is none { Window.focus("pane-{pane}") }
}

pub view Stock() {
  live layers = surface_height(workshop.job.block, 0)

  <div class="stock">
    <p>"Block {workshop.job.blocks_used} · {@layers.with_noun("layer", "layers")} left"</p>
    <button class="ghost small" on.click={await replace_block(event)}>"Fresh block"</button>
  </div>
}

pub fn replace_block(click: PointerEvent) {
  seen = bench.put_down() else return

  // A button that's pressed by a key gets a click too, but its count is 0.
  if not seen.has_leaf_under_way() and click.click_count > 0 { bench.ignore_second_click() }
  is_sure = not seen.has_leaf_under_way()
    or await dialog.confirm(
      if seen.set_aside is none {
        "Give up this leaf?"
      } else {
        "Give up the leaf that's waiting?"
      },
      detail: "It's still attached to the old block.",
      accept: "Give it up",
    )
  if is_sure { workshop.replace_block(seen) }
}
