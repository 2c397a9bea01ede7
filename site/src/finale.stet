// A finished lantern, lit and filling the window.
import browser
import icons { Icon }
import widgets/dialog
import ./art/easel { Easel }
import ./art/lantern { draw_lantern }
import ./art/pane { blank_picture }
import ./lantern_view { Lantern, paint_panes }
import ./rules/grade { most_stars }
import ./rules/job { Job }
import ./workshop

const picture_width = 1920.0
const picture_height = 1200.0

pub view Finale(job: Job, on.close) {
  live stars = job.stars()
  live possible = job.panes.size * most_stars
  live following = if job.own is none { job.preset.next() } else { none }

  <dialog.Dialog class="showcase" aria-label="Your finished lantern" on.close={on.close()}>
    <div class="display"><Lantern job={job}/></div>
    <div class="placard">
      <h2>"{job.title()} is lit"</h2>
      <p class="lead">
        "{@stars} of {@possible} stars, from {Int(job.blocks_used).with_noun("block", "blocks")} of mica."
      </p>
      <p>
        "Drag the lantern, or tab to it and use the arrow keys, to turn it. "
        if @stars < @possible { "You can peel any pane again for a truer color." }
      </p>
      <div class="row">
        if @following is some(next) {
          <button
            class="primary"
            autofocus
            on.click={
              workshop.take_up(:given(next))
              on.close()
            }
          >
            "Go on to {next.title}"
          </button>
        }
        <button autofocus={@following is none} on.click={await save_picture(job)}>
          <Icon name={icons.download}/>"Save a picture"
        </button>
        <button on.click={on.close()}>"Back to the bench"</button>
      </div>
    </div>
  </dialog.Dialog>
}

fn save_picture(job: Job) {
  pen = blank_picture(picture_width, picture_height)
  pen.fill_style = "#08060c"
  pen.fill_rect(0, 0, picture_width, picture_height)
  easel = Easel { pen, width: picture_width, height: picture_height }
  draw_lantern(easel, paint_panes(job.bands(), job.panes), -0.5, 0.0)
  picture = await pen.canvas.blob("image/png") else return
  name = if job.own is none { job.preset.name } else { job.title() }
  Files.download(File([picture], "{name}-lantern.png", type: "image/png"))
}
