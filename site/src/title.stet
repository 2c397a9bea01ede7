// The first screen, which is also where the rules are explained.
import icons { Icon }
import widgets/dialog
import ./lantern_view { Lantern }
import ./rules/apprentice { peel_leaf }
import ./rules/designs { Design }
import ./rules/job { Job }
import ./rules/sheet { Sheet }

const sample_design = Design.carnival

// These are really peeled, by an apprentice who dodges no flaws, since streaks make a better show.
fn sample_leaves() -> List<Sheet?> {
  var job = Job(sample_design)
  while not job.is_complete() {
    job.lift(peel_leaf(copy job.block, job.wanted(), 0))
    job.set_leaf()
  }

  job.panes
}

pub view Title(on.close) {
  var leaves = sample_leaves()

  <dialog.Dialog class="showcase" aria-label="How to play" on.close={on.close()}>
    <div class="display"><Lantern design={sample_design} leaves={@leaves}/></div>
    <div class="placard">
      <h2>"Leaves of Mica"</h2>
      <p class="lead">
        "Between polarizing filters, a clear sheet of mica takes its color from its thickness. "
        "Peel even leaves, and make a lantern of them."
      </p>
      <ul>
        <li>
          <Icon name={icons.arrow_right_to_line}/>
          <p><b>"Hold to push the blade."</b>" Use Space, or press on the block."</p>
        </li>
        <li>
          <Icon name={icons.pause}/>
          <p><b>"Pause to ease the strain."</b>" Push too long, and the crack slips up a layer."</p>
        </li>
        <li>
          <Icon name={icons.arrow_up_down}/>
          <p>
            <b>"Time each restart."</b>
            " The blade rocks up, level and down, and the crack goes where its arrow points."
          </p>
        </li>
        <li>
          <Icon name={icons.gem}/>
          <p>
            <b>"Follow the dashed line,"</b>
            " but step round garnets and bubbles. They leave streaks in this leaf and the next."
          </p>
        </li>
      </ul>
      <div class="row">
        <button class="primary" autofocus on.click={on.close()}>"Pick up the blade"</button>
      </div>
    </div>
  </dialog.Dialog>
}
