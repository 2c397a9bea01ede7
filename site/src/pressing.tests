import test_tabs { BrowserTab, css, wait }
import ./helpers/playing { open_bench, open_page }
import ./helpers/saves { load_jobs, put_on_bench }
import ./rules/block { Block }
import ./rules/design { Design }
import ./rules/samples { dusk, flat_block, own_job }
import ./rules/sheet { Sheet }

with test_tabs

fn has_begun(tab: BrowserTab) -> Bool { tab.count(css("li[aria-current=true]")) == 1 }

const places_to_press = [css(".plan"), css(".section"), "Push the blade"]

test "a right click on either view or on the push button begins no leaf" {
  set_time_limit(120s)
  tab = open_bench()
  wait(1s)
  for place in places_to_press {
    tab.right_click(place)
    expect not has_begun(tab) and tab.is_visible("Hold to push")
  }
}

test "a press goes on pushing when the mouse strays, and stops wherever it's let go" {
  set_time_limit(120s)
  tab = open_bench()
  wait(1s)
  tab.hover(each(places_to_press))
  tab.pointer_down()
  tab.point_at(css("h1"), 10.0, 10.0)
  wait(300ms)
  expect tab.is_visible("Pushing") and has_begun(tab)
  tab.pointer_up()
  expect tab.is_visible("Hold to push")
}

test "with a finger on the block and another on the button, the blade is pushed until both lift" {
  set_time_limit(120s)
  (first, last) = each((1, 2), (2, 1))
  tab = open_bench()
  wait(1s)
  tab.finger_down(css(".plan"), 100.0, 30.0, finger: 1)
  tab.finger_down("Push the blade", 100.0, 30.0, finger: 2)
  tab.finger_up(finger: first)
  wait(300ms)
  expect tab.is_visible("Pushing")
  tab.finger_up(finger: last)
  expect tab.is_visible("Hold to push")
}

fn light_ember(tab: BrowserTab) {
  leaf = Sheet.even(12)
  put_on_bench(tab, flat_block(), loose: leaf, panes: [none, leaf, leaf, leaf])
  tab.click("Set it in the lantern")
}

test "a double click on \"Go on to Tide\" begins no leaf, and a press a second later does" {
  set_time_limit(120s)
  tab = open_bench()
  tab.resize(1280, 760)
  light_ember(tab)
  tab.double_click("Go on to Tide")
  expect tab.texts(css("[aria-selected=true]")) == ["Tide"]
  expect not has_begun(tab) and tab.is_enabled("aqua")
  wait(1s)
  tab.hover(css(".plan"))
  tab.pointer_down()
  expect tab.is_visible("Pushing") and has_begun(tab)
}

test "after a click on \"Pick up the blade\", Space pushes at once" {
  set_time_limit(120s)
  tab = open_page()
  tab.click("Pick up the blade")
  tab.key_down("space")
  expect tab.is_visible("Pushing") and has_begun(tab)
}

// Every button that closes a dialog or takes a fresh block.
table Button   | label: Str {
  title        | "Pick up the blade"
  go_on        | "Go on to Tide"
  go_back      | "Back to the bench"
  give_up      | "Give it up"
  carry_on     | "Cancel"
  save         | "Save"
  leave_editor | "Cancel"
  delete       | "Delete it"
  fresh_block  | "Fresh block"
  spent_block  | "Take a fresh block"
}

// Brings the button up, over a bench that will have a leaf to peel once it's pressed.
fn bring_up(button: Button) -> BrowserTab {
  tab = open_page(has_touch_screen: true)
  tab.set_frame_rate(4)
  if button == :title { return tab }
  tab.click("Pick up the blade")
  match button {
    :title | :fresh_block => {}
    :go_on | :go_back => light_ember(tab)
    :give_up | :carry_on => {
      tab.press("space")
      tab.click("Fresh block")
    }
    :save | :leave_editor | :delete => {
      load_jobs(tab, [own_job(dusk), own_job(Design { ..dusk, serial: 2 })])
      tab.click("Change design")
      if button == :delete { tab.click("Delete") }
    }
    :spent_block => put_on_bench(tab, Block { surface: Sheet.even(9) })
  }

  tab
}

type Means = mouse | finger | key

// Whether a new press pushes the blade at any time while it's held.
fn pushes(tab: BrowserTab, means: Means, target: Str, time: Duration = 0ms) -> Bool {
  match means {
    :mouse => {
      tab.hover(target)
      tab.pointer_down()
    }
    :finger => tab.finger_down(target, 100.0, 30.0)
    :key => tab.key_down("space")
  }

  is_pushing = test_tabs.becomes_true(time, () => tab.is_visible("Pushing"))
  match means {
    :mouse => tab.pointer_up()
    :finger => tab.finger_up()
    :key => tab.key_up("space")
  }

  is_pushing
}

test "for half a second after a click or a tap uncovers the block, only a key pushes the blade" {
  set_time_limit(240s)
  (button, means) = (each(Button.all), each(Means.mouse, Means.finger))
  tab = bring_up(button)
  wait(1s)
  if means == :mouse { tab.click(button.label) } else { tab.tap(button.label) }
  expect not pushes(tab, means, "Push the blade") and pushes(tab, :key, "")
  wait(450ms)
  expect not pushes(tab, means, css(".section"), time: 1s)
  expect pushes(tab, means, css(".section")) and pushes(tab, means, "Push the blade")
}

test "after a key has uncovered the block, a click pushes the blade at once" {
  set_time_limit(240s)
  button = each(Button.all)
  tab = bring_up(button)
  wait(1s)
  tab.press_in(button.label, "enter")
  expect pushes(tab, :mouse, css(".section"))
}

test "the wait is half a second, and a question that Escape closes brings none" {
  set_time_limit(120s)
  tab = open_bench()
  wait(510ms)
  expect pushes(tab, :mouse, css(".plan"))
  tab.click("Fresh block")
  tab.press("escape")
  expect pushes(tab, :mouse, css(".plan"))
}
