// Leaves of Mica: peel sheets of just the right thickness, and make a lantern of them.
import widgets/dialog
import ./bench
import ./gauges { Chart, Controls }
import ./lantern_view { Lantern }
import ./panes { Panes, Stock }
import ./stage { Stage }
import ./workshop

view Page() {
  <div
    class="workshop dark"
    on.keydown={press_key(event)}
    on.keyup={bench.let_go(:key(event.code))}
  >
    <header><h1>"Leaves of Mica"</h1></header>
    <main>
      <Chart/>
      <Stage/>
      <Controls/>
    </main>
    <aside aria-label="Your lantern">
      <div class="alcove"><Lantern design={workshop.job.design} leaves={workshop.job.panes}/></div>
      <Panes/>
      <Stock/>
    </aside>
    <dialog.ConfirmDialog/>
  </div>
}

// Space pushes the blade wherever the focus is, except while there's no blade to push. Even then, a
// Space that's still held from the last push mustn't press the button that has just appeared.
fn press_key(event: KeyEvent) {
  if event.key != " " { return }
  if bench.can_push or event.repeat { event.prevent_default() }
  if not event.repeat { bench.hold(:key(event.code)) }
}
