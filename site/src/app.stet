// Leaves of Mica: peel sheets of just the right thickness, and make a lantern of them.
import icons { Icon }
import widgets/dialog
import widgets/tabs
import widgets/toasts
import widgets/tooltips
import ./bench
import ./editor { Editor }
import ./finale { Finale }
import ./gauges { Chart, Controls }
import ./lantern_view { Lantern, Preview }
import ./panes { Panes }
import ./pressing
import ./rules/draft { Draft, has_a_leaf }
import ./rules/job { Job, under_way }
import ./shelf { BareBench, OwnShelf, Shelf }
import ./sounds
import ./stage { Stage }
import ./stock { Stock }
import ./title { Title }
import ./verdict { Verdict }
import ./workshop

// Nothing that the player has made is taken out of a design, or deleted with it, unasked.
claim before workshop.delete_design(_) { dialog.confirm returned true }

claim before Draft.remove_pane(draft, pane) {
  not has_a_leaf(draft, pane) or dialog.confirm returned true
}

// A block is given up only in the lantern that the player was looking at, and a leaf that's under
// way only with their yes.
claim before workshop.replace_block(seen) {
  bench.put_down() returned some(seen) and (under_way(seen) is none or dialog.confirm returned true)
}

// The finale keeps the lantern that it opened with, whatever another tab puts on the bench.
type Overlay = title | finale(Job) | editor(Draft)

var overlay: Overlay? = if workshop.is_new { :title } else { none }

view Page() {
  <div
    class="workshop dark"
    on.keydown={press_key(event)}
    on.pointerdown={sounds.wake()}
    on.pointerup={sounds.wake()}
    on.keyup={release_key(event)}
  >
    <header>
      <h1>"Leaves of Mica"</h1>
      <Shelf/>
      <button
        class="ghost icon"
        aria-label="Mute"
        data-tip="Mute"
        aria-pressed={sounds.is_muted}
        on.click={sounds.toggle_mute()}
      >
        <Icon name={if sounds.is_muted { icons.volume_x } else { icons.volume_2 }}/>
      </button>
      <button
        class="ghost icon"
        aria-label="How to play"
        data-tip="How to play"
        on.click={show(:title)}
      >
        <Icon name={icons.circle_question_mark}/>
      </button>
    </header>
    <main>
      <tabs.Panel id="lanterns" class="bench">
        if workshop.is_bare {
          <BareBench on.design={show(:editor(value))}/>
        } else {
          <Chart/>
          <Stage/>
          if workshop.job.loose is some(leaf) {
            <Verdict leaf={leaf} on.set={set_leaf()}/>
          } else {
            <Controls/>
          }
        }
      </tabs.Panel>
    </main>
    <aside aria-label="Your lantern">
      if workshop.is_bare {
        <div class="alcove"><Preview bands={Draft().bands()}/></div>
      } else {
        if workshop.is_on_own { <OwnShelf on.design={show(:editor(value))}/> }
        <div class="alcove">
          <Lantern job={workshop.job}/>
          if workshop.job.is_complete() {
            <button class="small" on.click={show(:finale(workshop.job))}>"Look closer"</button>
          }
        </div>
        <Panes/>
        <Stock/>
      }
    </aside>
    // A click may close any of these. They keep the click to themselves, but not its pointerup.
    <div class="dialogs" on.pointerup={pressing.ignore_for_a_moment()}>
      if @overlay == :title { <Title on.close={@overlay = none}/> }
      if @overlay is some(:finale(job)) { <Finale job={job} on.close={@overlay = none}/> }
      if @overlay is some(:editor(draft)) { <Editor opening={draft} on.close={@overlay = none}/> }
      <dialog.ConfirmDialog/>
    </div>
    <toasts.ToastList/>
    <tooltips.Tooltips/>
  </div>
}

// A dialog keeps its keys to itself, so the blade would never hear that one had been let go.
fn show(next: Overlay) {
  bench.let_go_of_everything()
  @overlay = next
}

fn set_leaf() {
  was_complete = workshop.job.is_complete()
  workshop.set_leaf()
  if was_complete or not workshop.job.is_complete() { return sounds.chime([5, 10]) }
  sounds.chime([0, 3, 5, 7, 8, 10, 12, 15])
  show(:finale(workshop.job))
}

// Space pushes the blade wherever the focus is, except while there's no blade to push. Even then, a
// Space that's still held from the last push mustn't press the button that has just appeared.
fn press_key(event: KeyEvent) {
  sounds.wake()
  if event.key != " " { return }
  if bench.can_push or event.repeat { event.prevent_default() }
  if not event.repeat { bench.hold(:key(event.code)) }
}

// Some browsers click the focused button when Space comes up, even if its going down was prevented.
fn release_key(event: KeyEvent) {
  if bench.is_held_by(:key(event.code)) { event.prevent_default() }
  bench.let_go(:key(event.code))
}
