// What's left of the block, and the two buttons that take a fresh one.
import widgets/dialog
import ./bench
import ./pressing
import ./rules/colors { name_of }
import ./rules/course { surface_height }
import ./workshop

pub view Stock() {
  live layers = surface_height(workshop.job.block, 0)

  <div class="stock">
    <p>"Block {workshop.job.blocks_used} · {@layers.with_noun("layer", "layers")} left"</p>
    <button class="ghost small" on.click={await replace_block(event)}>"Fresh block"</button>
  </div>
}

// This covers the side view, where there's no crack to see.
pub view SpentBlock() {
  <section class="spent" aria-label="A spent block">
    <h2>"This block is too thin for {name_of(workshop.job.wanted().thickest())}"</h2>
    <p>"Every leaf that you peeled took its layers with it."</p>
    <button class="primary" autofocus on.click={await replace_block(event)}>
      "Take a fresh block"
    </button>
  </section>
}

fn replace_block(click: PointerEvent) {
  seen = bench.put_down() else return
  if seen.has_leaf_under_way() {
    is_sure = await dialog.confirm(
      if seen.set_aside is none {
        "Give up this leaf?"
      } else {
        "Give up the leaf that's waiting?"
      },
      detail: "It's still attached to the old block.",
      accept: "Give it up",
    )
    if not is_sure { return }
  } else if click.click_count > 0 {
    // A button that's pressed by a key gets a click too, but its count is 0.
    pressing.ignore_for_a_moment()
  }

  workshop.replace_block(seen)
}
