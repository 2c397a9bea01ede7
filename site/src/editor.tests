import test_tabs { BrowserTab, css, role, wait }
import ./playing { Rgb, honey, lemon, open_bench, open_designs, open_page, pixel, push }
import ./rules/samples { own_design, own_job }

with test_tabs

fn open_editor() -> BrowserTab {
  tab = open_bench()
  tab.click(role(:tab, "Your own"))
  tab.click("Design a lantern")
  tab
}

// Panes and bands count from 1, as they do on the page.
fn pick(tab: BrowserTab, pane: Int, band: Int, color: Str) {
  tab.click(css("#band-{pane - 1}-{band - 1}"))
  tab.click(role(:option, color))
}

fn refusal(tab: BrowserTab) -> Text { tab.texts(css("dialog [role=alert]")).join("") }

fn is_open(tab: BrowserTab) -> Bool { tab.count(css("dialog.editor")) == 1 }

// The thickest bands come to 14 + 10 + 16 + 7 + 12 + 15 = 74 layers.
test "the first design can be saved as it is, and takes the bench with a block of its own" {
  set_time_limit(120s)
  tab = open_editor()
  tab.type("Name", "  Blue hour ")
  tab.type("Difficulty", "Carnival")
  tab.click("Save")
  tab.reload()
  expect tab.texts(css(".designs [aria-pressed=true]")) == ["Blue hour"]
  expect tab.is_visible("Block 1 · 88 layers left")
  expect tab.texts(css(".panes .name")).first() == "lemon, apricot, magenta, violet"

  // At Ember's pace, the blade would still be level.
  tab.press("space")
  wait(600ms)
  expect tab.is_visible("Up: thinner")
}

test "a step that's too steep is refused with its pane named, and a gentler one is saved" {
  set_time_limit(120s)
  tab = open_editor()
  for _ in 0..2 { tab.click("Take the last band from pane 2") }
  pick(tab, 2, 1, "cobalt, 8")
  pick(tab, 2, 2, "apricot, 12")
  before = tab.stored(:local, "workshop")
  tab.click("Save")
  expect refusal(tab)
    == "Nothing was changed. Pane 2 goes from 8 to 12 layers at band 2. Neighbors can differ by 3 at most."
  expect tab.is_focused("Pane 2, band 2: apricot, 12 layers")
  expect tab.stored(:local, "workshop") == before

  pick(tab, 2, 2, "lemon, 11")
  expect refusal(tab) == ""
  tab.click("Save")
  expect not is_open(tab) and tab.texts(css(".panes .name"))[1] == "cobalt, lemon"
}

test "a name of only spaces, or of 25 characters, is refused" {
  set_time_limit(120s)
  tab = open_editor()
  for (name, reason) in [
    ("   ", "The name is empty. Give it 1 to 24 characters."),
    ("W".repeat(25), "The name has 25 characters, and 24 is the most."),
  ] {
    tab.type("Name", name)
    tab.click("Save")
    expect refusal(tab) == "Nothing was changed. {reason}" and tab.is_focused("Name")
  }

  tab.type("Name", "W".repeat(24))
  tab.click("Save")
  tab.resize(360, 640)
  expect not is_open(tab) and not tab.overflows_horizontally(css("html"))
}

test "there's no way to three panes, nine panes, no bands or six, and Cancel changes nothing" {
  set_time_limit(120s)
  tab = open_editor()
  before = tab.stored(:local, "workshop")
  for (button, presses, counted, count) in [
    ("Add a pane", 2, "dialog li", 8),
    ("Remove pane 1", 4, "dialog li", 4),
    ("Add a band to pane 1", 1, "dialog li:first-child .band", 5),
    ("Take the last band from pane 1", 4, "dialog li:first-child .band", 1),
  ] {
    for _ in 0..presses { tab.click(button) }
    expect tab.is_disabled(button) and tab.count(css(counted)) == count
    expect tab.count(css(".band:focus")) == 1
  }

  tab.click("Cancel")
  expect tab.is_visible("Lanterns of your own") and tab.stored(:local, "workshop") == before
}

test "two editors that are open at once can't make a fifth design between them" {
  set_time_limit(120s)
  first = open_designs(
    List.filled_by(3, at => own_job(own_design(List.filled(4, [5]), serial: u32(at + 1))))
  )
  second = open_page()
  for tab in [first, second] { tab.click("New design") }
  for tab in [first, second] { tab.click("Save") }
  expect refusal(second) == "Nothing was changed. There are 4 designs already, so delete one first."
  expect first.texts(css(".designs [aria-pressed]")) == ["Dusk", "Dusk", "Dusk", "Aurora"]
  expect not first.is_visible("New design")
}

test "a new design doesn't take the bench from a leaf that another tab has begun" {
  set_time_limit(120s)
  first = open_editor()
  second = open_page()
  second.click(role(:tab, "Ember"))
  push(second, 300ms)
  first.click("Save")
  expect not is_open(first) and second.texts(css("[aria-selected=true]")) == ["Ember"]
  second.click("Fresh block")
  second.click("Give it up")
  second.click(role(:tab, "Your own"))
  expect second.is_visible("Block 1 · 88 layers left")
}

fn preview_colors(tab: BrowserTab) -> List<Rgb> {
  wait(300ms)
  size = tab.bounding_box(css("dialog canvas"))
  var colors = List<Rgb>()
  for step in 20..45 {
    colors.push(pixel(tab, "dialog canvas", size.width * 0.54, size.height * F64(step) / 60.0))
  }

  colors
}

test "the keyboard alone can pick a band, which the preview shows, and save the design" {
  set_time_limit(120s)
  tab = open_editor()
  tab.set_reduced_motion(true)
  expect preview_colors(tab).has(lemon) and not preview_colors(tab).has(honey)
  for key in ["tab", "tab", "enter", "home", "down", "down", "down", "down", "enter"] {
    tab.press(key)
  }

  expect tab.is_focused("Pane 1, band 1: honey, 5 layers")
  expect preview_colors(tab).has(honey) and not preview_colors(tab).has(lemon)
  for key in ["space", "m", "i", "enter", "shift+tab", "shift+tab", "enter"] { tab.press(key) }
  expect tab.texts(css(".wanted strong")) == ["mint, 10 layers"] and tab.is_enabled("New design")
}

test "on a phone, the editor's preview, bands and buttons fit, either way up" {
  set_time_limit(120s)
  tab = open_editor()
  tab.click("Add a band to pane 1")
  for (width, height) in [(360, 640), (667, 375), (800, 380)] {
    tab.resize(width, height)
    expect not tab.overflows_horizontally(css(".fields"))
    expect tab.bounding_box(css("#band-0-4")).width >= 36.0
    for target in [css("dialog canvas"), "Save", "Cancel"] {
      box = tab.bounding_box(target)
      expect box.x + box.width <= F64(width) and box.y + box.height <= F64(height)
    }
  }
}
