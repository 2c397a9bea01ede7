// Leaves of Mica: peel sheets of just the right thickness, and make a lantern of them.
import icons { Icon }
import widgets/dialog
import widgets/tabs
import ./bench
import ./finale { Finale }
import ./gauges { Chart, Controls }
import ./lantern_view { Lantern }
import ./panes { Panes, Stock }
import ./shelf { Shelf }
import ./stage { Stage }
import ./title { Title }
import ./workshop

type Overlay = title | finale

var overlay: Overlay? = if workshop.is_new { :title } else { none }

view Page() {
  <div
    class="workshop dark"
    on.keydown={press_key(event)}
    on.keyup={bench.let_go(:key(event.code))}
  >
    <header>
      <h1>"Leaves of Mica"</h1>
      <Shelf/>
      <button
        class="ghost icon"
        aria-label="How to play"
        title="How to play"
        on.click={show(:title)}
      >
        <Icon name={icons.circle_question_mark}/>
      </button>
    </header>
    <main>
      <tabs.Panel id="lanterns" class="bench">
        <Chart/>
        <Stage on.set={set_leaf()}/>
        <Controls/>
      </tabs.Panel>
    </main>
    <aside aria-label="Your lantern">
      <div class="alcove">
        <Lantern design={workshop.job.design} leaves={workshop.job.panes}/>
        if workshop.job.is_complete() {
          <button class="small" on.click={show(:finale)}>"Look closer"</button>
        }
      </div>
      <Panes/>
      <Stock/>
    </aside>
    if @overlay == :title { <Title on.close={@overlay = none}/> }
    if @overlay == :finale { <Finale job={workshop.job} on.close={@overlay = none}/> }
    <dialog.ConfirmDialog/>
  </div>
}

// A dialog keeps its keys to itself, so the blade would never hear that one had been let go.
fn show(next: Overlay) {
  bench.let_go_of_everything()
  @overlay = next
}

fn set_leaf() {
  was_complete = workshop.job.is_complete()
  workshop.set_leaf()
  if workshop.job.is_complete() and not was_complete { show(:finale) }
}

// Space pushes the blade wherever the focus is, except while there's no blade to push. Even then, a
// Space that's still held from the last push mustn't press the button that has just appeared.
fn press_key(event: KeyEvent) {
  if event.key != " " { return }
  if bench.can_push or event.repeat { event.prevent_default() }
  if not event.repeat { bench.hold(:key(event.code)) }
}
