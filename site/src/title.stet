// The first screen, which is also where the rules are explained.
import icons { Icon }
import widgets/dialog
import ./lantern_view { Lantern }
import ./rules/apprentice { peel_leaf }
import ./rules/job { Job }

// It's really peeled, by an apprentice who dodges no flaws, since streaks make a better show.
fn sample_lantern() -> Job {
  var job = Job(:carnival)
  while not job.is_complete() {
    job.lift(peel_leaf(copy job.block, job.wanted(), 0))
    job.set_leaf()
  }

  job
}

pub view Title(on.close) {
  var sample = sample_lantern()

  <dialog.Dialog class="showcase" aria-label="How to play" on.close={on.close()}>
    <div class="display"><Lantern job={@sample}/></div>
    <div class="placard">
      <h2>"Leaves of Mica"</h2>
      <p class="lead">
        "Between polarizing filters, a clear sheet of mica takes its color from its thickness. "
        "Peel even leaves, and make a lantern of them."
      </p>
      <ul>
        <li>
          <Icon name={icons.arrow_right_to_line}/>
          <p><b>"Hold to push the blade."</b>" Use Space, or press on the block."</p>
        </li>
        <li>
          <Icon name={icons.pause}/>
          <p><b>"Pause to ease the strain."</b>" Push too long, and the crack slips up a layer."</p>
        </li>
        <li>
          <Icon name={icons.arrow_up_down}/>
          <p>
            <b>"Time each restart."</b>
            " The blade rocks up, level and down, and the crack goes where its arrow points."
          </p>
        </li>
        <li>
          <Icon name={icons.gem}/>
          <p>
            <b>"Follow the dashed line,"</b>
            " but step round garnets and bubbles. They leave streaks in this leaf and the next."
          </p>
        </li>
      </ul>
      <div class="row">
        <button class="primary" autofocus on.click={on.close()}>"Pick up the blade"</button>
      </div>
    </div>
  </dialog.Dialog>
}
