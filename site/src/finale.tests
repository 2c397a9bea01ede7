import test_tabs { BrowserTab, css, role, wait }
import ./helpers/pixels { Rgb, apricot, honey, lantern_colors, lemon, line_across, magenta, mint }
import ./helpers/playing { click_each, open_bench, open_page, push }
import ./helpers/png { colors_down }
import ./helpers/saves { open_jobs, put_on_bench }
import ./rules/presets { Preset }
import ./rules/samples { dusk, flat_block, own_job, peel_and_set, peel_loose }
import ./rules/sheet { Sheet }

with test_tabs

// Opens a lantern whose last leaf is loose, and whose other panes each have three stars.
fn open_nearly_done(preset: Preset) -> BrowserTab {
  var job = Job(preset)
  for _ in 1..job.panes.size { peel_and_set(edit job) }
  peel_loose(edit job)
  open_jobs([job])
}

test "the last leaf lights the lantern, and the next one can be begun" {
  set_time_limit(120s)
  tab = open_nearly_done(:ember)
  expect tab.texts(role(:tab))
    == ["Ember ★ 9/12", "Tide", "Orchard", "Nocturne", "Carnival", "Your own"]
  expect not tab.is_visible("Look closer")
  tab.click("Set it in the lantern")
  expect tab.is_visible("Ember is lit") and tab.is_visible("12 of 12 stars, from 1 block of mica.")
  tab.click("Go on to Tide")
  expect tab.texts(css(".panes .name")) == ["cobalt", "aqua", "cerulean", "mint", "indigo"]

  tab.reload()
  expect tab.texts(css(".wanted strong")) == ["cobalt, 8 layers"]
  tab.click(role(:tab, "Ember ★ 12/12"))
  tab.click("Look closer")
  expect tab.is_visible("Ember is lit")
}

test "a pane of a finished lantern can be peeled again, and a worse leaf isn't the default" {
  set_time_limit(120s)
  tab = open_nearly_done(:ember)
  tab.click("Set it in the lantern")
  tab.click("Back to the bench")
  tab.click("Fresh block")
  tab.click(css(".panes button", showing: "honey"))
  push(tab, 6s)
  expect tab.is_visible("The leaf that's there now is 100%.") and tab.is_focused("Peel another")
  tab.click("Set it in the lantern")
  expect not tab.is_visible("Ember is lit")
  tab.click("Look closer")
  expect tab.is_visible("9 of 12 stars, from 2 blocks of mica.")
}

test "the last lantern has none after it, and its picture can be saved" {
  set_time_limit(120s)
  tab = open_nearly_done(:carnival)
  tab.click("Set it in the lantern")
  expect tab.texts(css(".placard button")) == ["Save a picture", "Back to the bench"]
  tab.click("Save a picture")
  expect test_tabs.becomes_true(20s, () => not tab.downloads().is_empty())
  expect tab.downloads().map(file => file.name) == ["carnival-lantern.png"]
}

test "going on from the finale leaves a leaf under way, which is there on return for its pane" {
  set_time_limit(120s)
  tab = open_nearly_done(:ember)
  click_each(tab, ["Set it in the lantern", "Back to the bench", "Fresh block"])
  tab.click(css(".panes button", showing: "honey"))
  push(tab, 500ms)
  click_each(tab, ["Look closer", "Go on to Tide"])
  push(tab, 500ms)
  click_each(tab, ["Fresh block", "Give it up", role(:tab, "Ember ★ 12/12")])
  expect tab.is_visible("honey, 5 layers") and tab.texts(css("li[aria-current=true]")) == ["5"]
}

test "a lit lantern stays on show when another tab goes on to the next" {
  set_time_limit(120s)
  first = open_nearly_done(:ember)
  first.click("Set it in the lantern")
  open_page().click(role(:tab, "Tide"))
  wait(200ms)
  expect first.texts(css(".placard h2")) == ["Ember is lit"]
}

test "wherever a lantern shows, the keyboard can reach it and turn it both ways" {
  set_time_limit(120s)
  (opener, lantern) = each(
    ("Mute", ".alcove canvas"),
    ("How to play", "dialog canvas"),
    ("Look closer", "dialog canvas"),
  )

  tab = open_nearly_done(:ember)
  tab.set_reduced_motion(true)
  tab.click("Set it in the lantern")
  tab.click("Back to the bench")
  tab.press_in(opener, "enter")
  for _ in 0..12 {
    if not tab.is_focused(css(lantern)) { tab.press("tab") }
  }

  waist = line_across(0.55, 14, 27, out_of: 40)
  before = lantern_colors(tab, waist, canvas: lantern)
  tab.press("right")
  expect lantern_colors(tab, waist, canvas: lantern) != before
  tab.press("left")
  expect lantern_colors(tab, waist, canvas: lantern) == before
}

test "a design's finale and picture have the player's name for it, and no lantern after it" {
  set_time_limit(120s)
  var job = own_job(dusk, leaves: dusk.panes[..3].map(bands => some(bands.perfect_leaf())))
  job.choose(3)
  peel_loose(edit job)
  tab = open_jobs([job])
  tab.click("Set it in the lantern")
  expect tab.is_visible("Dusk is lit") and tab.is_visible("12 of 12 stars, from 1 block of mica.")
  expect tab.texts(css(".placard button")) == ["Save a picture", "Back to the bench"]
  tab.click("Save a picture")
  expect test_tabs.becomes_true(20s, () => not tab.downloads().is_empty())
  expect tab.downloads().map(file => file.name) == ["Dusk-lantern.png"]
}

// Which of five colors the saved picture has up this column, in order from the foot.
fn streaks(png: [u8], x: Int) -> List<Rgb> {
  var found = List<Rgb>()
  for color in colors_down(png, x).reversed() {
    if [apricot, honey, lemon, magenta, mint].has(color) and found.last() != color {
      found.push(color)
    }
  }

  found
}

test "taking back the last leaf puts the lantern out, and its picture has the leaves really set" {
  set_time_limit(240s)
  tab = open_bench()
  put_on_bench(tab, flat_block(), panes: [none, Sheet.even(13), Sheet.even(13), Sheet.even(11)])
  push(tab, 10s)
  tab.click("Set it in the lantern")
  expect tab.is_visible("Ember is lit")
  tab.click("Back to the bench")
  expect tab.is_visible("Look closer")
  tab.click("Take it back")
  expect tab.is_visible(role(:img, "The Ember lantern, with 3 of 4 panes set"))
  expect tab.count(css(".panes button:first-child .stars")) == 0
  expect not tab.is_visible("Look closer")
  tab.click("Set it in the lantern")
  expect tab.is_visible("Ember is lit")

  // The first pane is at the front. The second is to its right, and wanted honey.
  tab.click("Save a picture")
  expect test_tabs.becomes_true(20s, () => not tab.downloads().is_empty())
  png = tab.downloads()[0].body
  expect streaks(png, 910) == [apricot, lemon, mint, honey] and streaks(png, 1090) == [magenta]
}
