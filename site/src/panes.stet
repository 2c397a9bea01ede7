// The lantern's panes, to choose among, and the block that they're peeled from.
import widgets/dialog
import ./bench
import ./gauges { Swatch }
import ./rules/colors { name_of }
import ./rules/course { surface_height }
import ./verdict { Stars }
import ./workshop

pub view Panes() {
  <div class="panes" role="group" aria-label="Panes">
    for pane, wanted in workshop.job.bands() key pane {
      thickness = wanted.at(0)
      <button
        aria-pressed={pane == workshop.job.chosen}
        disabled={bench.is_busy}
        on.click={workshop.choose(pane)}
      >
        <Swatch thickness={thickness}/>
        <span class="name">{name_of(thickness)}</span>
        if workshop.job.grade_of(pane) is some(earned) { <Stars count={earned.stars()}/> }
      </button>
    }
  </div>
}

pub view Stock() {
  live layers = surface_height(workshop.job.block, 0)

  <div class="stock">
    <p>"Block {workshop.job.blocks_used} · {@layers.with_noun("layer", "layers")} left"</p>
    <button class="ghost small" on.click={await replace_block()}>"Fresh block"</button>
  </div>
}

fn replace_block() {
  bench.let_go_of_everything()
  is_attached = bench.is_busy and not bench.is_over
  if bench.is_over { workshop.lift(bench.peel.split) }
  seen = workshop.job
  is_sure = not is_attached
    or await dialog.confirm(
      "Give up this leaf?",
      detail: "It's still attached to the old block.",
      accept: "Give it up",
    )
  if is_sure { workshop.replace_block(seen) }
}
