// The pictures of the block. Pressing anywhere on them pushes the blade.
import browser
import ./art/easel { prepare }
import ./art/plan { draw_loose_leaf, draw_plan }
import ./art/profile { framing }
import ./art/section { draw_section }
import ./bench
import ./pressing { push_while_pressed }
import ./stock { SpentBlock }
import ./workshop

pub view Stage() {
  <div class="stage">
    <Picture class="plan" caption="From above, between polarizers">
      <canvas
        role="img"
        aria-label="The leaf from above"
        on.mount={await show_plan(element)}
      ></canvas>
    </Picture>
    <Picture class="section" caption="From the side">
      <canvas
        role="img"
        aria-label="The crack from the side"
        on.mount={await show_section(element)}
      ></canvas>
    </Picture>
    if workshop.job.loose is none and workshop.job.is_block_spent() { <SpentBlock/> }
  </div>
}

view Picture(caption: Str, children: view(), ...figure) {
  <figure ... on.mount={push_while_pressed(element)}>
    <figcaption>{caption}</figcaption>
    children()
  </figure>
}

fn show_plan(canvas: HTMLCanvasElement) {
  loop {
    _ = await Window.next_frame()
    easel = prepare(canvas) else continue
    match workshop.job.loose {
      some(leaf) => draw_loose_leaf(easel, leaf)
      none => draw_plan(easel, bench.peel)
    }
  }
}

live shown = bench.finished else bench.peel

fn show_section(canvas: HTMLCanvasElement) {
  var camera = framing(@shown.split, workshop.job.wanted())
  var last_frame = await Window.next_frame(), seconds_free = 0.0
  loop {
    now = await Window.next_frame()
    seconds = (now - last_frame) / 1000.0
    last_frame = now
    wanted = workshop.job.wanted()
    camera = camera.follow(@shown.split, wanted, min(seconds * 6.0, 1.0))
    seconds_free = if @shown.split.is_over() { seconds_free + seconds } else { 0.0 }
    easel = prepare(canvas) else continue
    draw_section(easel, camera, @shown, wanted, seconds_free)
  }
}
