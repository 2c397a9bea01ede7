// The pictures of the block. Pressing anywhere on them pushes the blade.
import browser
import ./art/easel { prepare }
import ./art/plan { draw_loose_leaf, draw_plan }
import ./bench
import ./workshop

pub view Stage() {
  <div
    class="stage"
    on.pointerdown={if event.button == 0 { bench.hold(:pointer(event.id)) }}
    on.pointermove={}
    on.pointerup={bench.let_go(:pointer(event.id))}
    on.pointercancel={bench.let_go(:pointer(event.id))}
    on.contextmenu.prevent={}
  >
    <figure class="plan">
      <figcaption>"From above, between polarizers"</figcaption>
      <canvas
        role="img"
        aria-label="The leaf from above"
        on.mount={await show_plan(element)}
      ></canvas>
    </figure>
  </div>
}

fn show_plan(canvas: HTMLCanvasElement) {
  loop {
    _ = await Window.next_frame()
    easel = prepare(canvas) else continue
    match workshop.job.loose {
      some(leaf) => draw_loose_leaf(easel, leaf)
      none => draw_plan(easel, bench.peel)
    }
  }
}
