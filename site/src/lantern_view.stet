// A lantern that turns slowly by itself, and can be turned by hand or with the arrow keys.
import browser
import math { pi, tau }
import ./art/easel { prepare }
import ./art/lantern { draw_lantern }
import ./art/pane { PaneArt, paint_pane }
import ./rules/bands { Bands }
import ./rules/job { Job }
import ./rules/sheet { Sheet }

const radians_per_second = 0.22
const radians_per_pixel = 0.012
const radians_per_key = pi / 8.0

pub fn paint_panes(bands: [Bands], leaves: [Sheet?]) -> List<PaneArt> {
  List.filled_by(leaves.size, pane => paint_pane(leaves[pane], bands[pane]))
}

fn newest_pane(before: [Sheet?], after: [Sheet?]) -> Int? {
  if before.size != after.size { return none }
  for pane, leaf in after {
    if leaf != before[pane] { return pane }
  }

  none
}

pub view Lantern(job: Job) {
  glazed = job.panes.count(leaf => leaf is not none)

  <Turntable
    bands={job.bands()}
    leaves={job.panes}
    aria-label="The {job.title()} lantern, with {glazed} of {job.panes.size} panes set"
  />
}

// A design as it would be with a perfect leaf in every pane.
pub view Preview(bands: List<Bands>) {
  <Turntable
    bands={bands}
    leaves={bands.map(wanted => some(wanted.perfect_leaf()))}
    aria-label="A preview of the design, with {bands.size} panes"
  />
}

view Turntable(bands: List<Bands>, leaves: List<Sheet?>, ...canvas) {
  var art: List<PaneArt> = []
  var painted: List<Sheet?> = []
  var turn = 0.0

  // How much further it has to swing to show the newest leaf.
  var swing = 0.0
  var is_held = false
  live glazing = (bands, leaves)

  task paint {
    restart on @glazing

    @art = paint_panes(bands, leaves)
    if newest_pane(@painted, leaves) is some(pane) {
      facing = -tau * F64(pane) / F64(leaves.size)
      @swing = (facing - @turn + pi).floor_mod(tau) - pi
    }

    @painted = leaves
  }

  fn animate(canvas: HTMLCanvasElement) {
    var last_frame = await Window.next_frame(), seconds = 0.0
    loop {
      now = await Window.next_frame()
      is_still = Window.matches_media("(prefers-reduced-motion: reduce)")
      passed = if is_still { 0.0 } else { min(now - last_frame, 100.0) / 1000.0 }
      last_frame = now
      seconds += passed
      swung = if is_still { @swing } else { @swing * passed * 5.0 }
      @swing -= swung
      if not @is_held { @turn += swung - passed * radians_per_second }
      if prepare(canvas) is some(easel) { draw_lantern(easel, @art, @turn, seconds) }
    }
  }

  <canvas
    ...
    class="lantern"
    role="img"
    tabindex="0"
    on.keydown.left={@turn -= radians_per_key}
    on.keydown.right={@turn += radians_per_key}
    on.mount={await animate(element)}
    on.pointerdown={@is_held = true}
    on.pointermove={if @is_held { @turn += event.dx * radians_per_pixel }}
    on.pointerup={@is_held = false}
    on.pointercancel={@is_held = false}
  ></canvas>
}
