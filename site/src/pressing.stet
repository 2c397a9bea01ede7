// How a mouse or a finger pushes the blade.
import browser
import ./bench
import ./sounds

const double_click_time = 500ms

// While this is true, a new press doesn't push the blade, however long it's then held.
var is_ignoring_presses = false

// This is for a click that closes a dialog or takes a fresh block. Such a click may be the first of
// two, and the second would land on the block and begin a leaf.
pub action ignore_for_a_moment() {
  restart if running

  @is_ignoring_presses = true
  await sleep(double_click_time)
  @is_ignoring_presses = false
}

// Makes an element push the blade for as long as it's pressed. It's for the element's `on.mount`.
pub fn push_while_pressed(element: HTMLElement) {
  element.on_pointerdown(event => {
    // With this, the element hears the pointer go up even after it has strayed outside. A pointer
    // that a script has made up can't be captured, and pushes all the same.
    element.set_pointer_capture(event.pointer_id) catch _ {}

    // The page wakes the sound at any press too, but only once this push has made its first crack.
    sounds.wake()
    if event.button == 0 and not @is_ignoring_presses { bench.hold(:pointer(event.pointer_id)) }
  })

  element.on_pointerup(event => bench.let_go(:pointer(event.pointer_id)))
  element.on_pointercancel(event => bench.let_go(:pointer(event.pointer_id)))

  // A long touch would otherwise bring up the browser's menu.
  element.on_contextmenu(event => event.prevent_default())
}
