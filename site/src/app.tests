import test_tabs { css, wait }
import ./helpers/pixels { apricot, leaf_color, lemon, mint }
import ./helpers/playing { open_bench, open_page, push }

with test_tabs

test "a newcomer sees the rules first, and closing them with Space doesn't push the blade" {
  set_time_limit(120s)
  tab = open_page()
  expect tab.is_focused("Pick up the blade")
  tab.press("space")
  expect not tab.is_visible("Pick up the blade")
  expect tab.is_visible("Hold Space, or press on the block, to ease the blade in.")
  push(tab, 500ms)
  expect leaf_color(tab, 3) == apricot
}

test "someone who has been here goes straight to the bench" {
  set_time_limit(120s)
  tab = open_bench()
  tab.click("honey")
  tab.reload()
  expect tab.is_enabled("Push the blade") and not tab.is_visible("Pick up the blade")
}

test "opening the rules in the middle of a push lets go of the blade" {
  set_time_limit(120s)
  tab = open_bench()
  tab.key_down("space")
  wait(1s)
  tab.click("How to play")
  wait(1s)
  tab.press("escape")
  expect leaf_color(tab, 10) == apricot and leaf_color(tab, 20) != apricot
}

test "holding Space runs the crack, and the leaf behind it shows the color of its thickness" {
  set_time_limit(120s)
  tab = open_bench()
  wait(1s)
  expect leaf_color(tab, 5) != apricot
  push(tab, 1s)
  wait(2s)
  expect leaf_color(tab, 5) == apricot and leaf_color(tab, 11) == apricot
  expect leaf_color(tab, 20) != apricot
}

test "a push that goes on too long slips, and each slip shows as a band of a thinner color" {
  set_time_limit(120s)
  tab = open_bench()
  push(tab, 3s)
  expect [19, 29, 39].map(column => leaf_color(tab, column)) == [apricot, lemon, mint]
}

test "a finger pushes the blade too, and stops if the touch is interrupted" {
  set_time_limit(120s)
  tab = open_bench()
  wait(1s)
  tab.finger_down(css(".plan"), 200.0, 100.0)
  wait(1s)
  tab.cancel_touch()
  wait(1s)
  expect leaf_color(tab, 10) == apricot and leaf_color(tab, 20) != apricot
}

test "the sound can be muted, and stays so" {
  set_time_limit(120s)
  tab = open_bench()
  expect tab.attribute("Mute", "aria-pressed") == "false"
  tab.click("Mute")

  // The focus is still on that button, but Space is the blade's.
  push(tab, 500ms)
  expect leaf_color(tab, 3) == apricot
  tab.reload()
  expect tab.attribute("Mute", "aria-pressed") == "true"
}

test "leaving the tab lets go of the blade" {
  set_time_limit(120s)
  tab = open_bench()
  tab.key_down("space")
  wait(1s)
  tab.hide()
  tab.show()
  wait(1s)
  expect leaf_color(tab, 10) == apricot and leaf_color(tab, 20) != apricot
}

test "on a phone, the block and the button fit on the first screen, either way up" {
  set_time_limit(120s)
  tab = open_bench()
  for (width, height) in [(360, 640), (844, 390)] {
    tab.resize(width, height)
    button = tab.bounding_box("Push the blade")
    expect not tab.overflows_horizontally(css("html")) and button.y + button.height <= F64(height)
    expect tab.bounding_box(css(".section")).height > 100.0
  }
}

test "the page survives someone who presses things at random" {
  set_time_limit(180s)
  tab = open_bench()
  tab.set_frame_rate(2)
  tab.run_random_steps(40)
}

test "a slow frame counts as a tenth of a second, so the crack can't run far unseen" {
  set_time_limit(120s)
  tab = open_bench()
  tab.set_frame_rate(1)
  push(tab, 5s)
  wait(1s)
  expect leaf_color(tab, 3) == apricot and leaf_color(tab, 12) != apricot
}

// A browser shows a `title` only to a mouse.
test "every hint is one that the keyboard can bring up" {
  set_time_limit(120s)
  tab = open_bench()
  expect tab.count(css("[title]")) == 0
  expect tab.count(css("[data-tip]:is(button, [tabindex])")) == tab.count(css("[data-tip]"))
}
