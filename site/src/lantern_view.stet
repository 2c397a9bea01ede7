// A lantern that turns slowly by itself, and can be turned by hand or with the arrow keys.
import browser
import math { pi, tau }
import ./art/easel { prepare }
import ./art/lantern { draw_lantern }
import ./art/pane { PaneArt, paint_pane }
import ./rules/designs { Design }
import ./rules/sheet { Sheet }

const radians_per_second = 0.22
const radians_per_pixel = 0.012
const radians_per_key = pi / 8.0

pub fn paint_panes(design: Design, leaves: [Sheet?]) -> List<PaneArt> {
  List.filled_by(leaves.size, pane => paint_pane(leaves[pane], design.panes()[pane]))
}

fn newest_pane(before: [Sheet?], after: [Sheet?]) -> Int? {
  if before.size != after.size { return none }
  for pane, leaf in after {
    if leaf != before[pane] { return pane }
  }

  none
}

pub view Lantern(design: Design, leaves: List<Sheet?>, ...canvas) {
  var art: List<PaneArt> = []
  var painted: List<Sheet?> = []
  var turn = 0.0

  // How much further it has to swing to show the newest leaf.
  var swing = 0.0
  var is_held = false
  live glazing = (design, leaves)
  live glazed = leaves.count(leaf => leaf is not none)

  task paint {
    restart on @glazing

    @art = paint_panes(design, leaves)
    if newest_pane(@painted, leaves) is some(pane) {
      facing = -tau * F64(pane) / F64(leaves.size)
      @swing = (facing - @turn + pi).floor_mod(tau) - pi
    }

    @painted = leaves
  }

  fn animate(canvas: HTMLCanvasElement) {
    var last_frame = await Window.next_frame(), seconds = 0.0
    loop {
      now = await Window.next_frame()
      is_still = Window.matches_media("(prefers-reduced-motion: reduce)")
      passed = if is_still { 0.0 } else { min(now - last_frame, 100.0) / 1000.0 }
      last_frame = now
      seconds += passed
      swung = if is_still { @swing } else { @swing * passed * 5.0 }
      @swing -= swung
      if not @is_held { @turn += swung - passed * radians_per_second }
      if prepare(canvas) is some(easel) { draw_lantern(easel, @art, @turn, seconds) }
    }
  }

  <canvas
    ...
    class="lantern"
    role="img"
    aria-label="The {design.title} lantern, with {@glazed} of {leaves.size} panes set"
    tabindex="0"
    on.keydown.left={@turn -= radians_per_key}
    on.keydown.right={@turn += radians_per_key}
    on.mount={await animate(element)}
    on.pointerdown={@is_held = true}
    on.pointermove={if @is_held { @turn += event.dx * radians_per_pixel }}
    on.pointerup={@is_held = false}
    on.pointercancel={@is_held = false}
  ></canvas>
}
