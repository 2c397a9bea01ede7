import test_tabs { BrowserTab, css, role, wait }
import ./helpers/pixels { honey, lantern_colors, lemon, line_down }
import ./helpers/playing { click_each, open_bench, open_page, push, tap }
import ./helpers/saves { miss, open_jobs, rehearse, saved_text }
import ./rules/job { Job }
import ./rules/samples { dusk, own_design, own_job }
import ./rules/sheet { Sheet }
import ./rules/workshop as rules { Workshop }

with test_tabs

fn open_editor() -> BrowserTab {
  tab = open_bench()
  tab.click(role(:tab, "Your own"))
  tab.click("Design a lantern")
  tab
}

// Panes and bands count from 1, as they do on the page.
fn pick(tab: BrowserTab, pane: Int, band: Int, color: Str) {
  tab.click(css("#band-{pane - 1}-{band - 1}"))
  tab.click(role(:option, color))
}

fn refusal(tab: BrowserTab) -> Text { tab.texts(css("dialog [role=alert]")).join("") }

fn is_open(tab: BrowserTab) -> Bool { tab.count(css("dialog.editor")) == 1 }

// The thickest bands come to 14 + 10 + 16 + 7 + 12 + 15 = 74 layers.
test "the first design can be saved as it is, and takes the bench with a block of its own" {
  set_time_limit(120s)
  tab = open_editor()
  tab.type("Name", "  Blue hour ")
  tab.type("Difficulty", "Carnival")
  tab.click("Save")
  tab.reload()
  expect tab.texts(css(".designs [aria-pressed=true]")) == ["Blue hour"]
  expect tab.is_visible("Block 1 · 88 layers left")
  expect tab.texts(css(".panes .name")).first() == "lemon, apricot, magenta, violet"

  // At Ember's pace, the blade would still be level.
  tab.press("space")
  wait(600ms)
  expect tab.is_visible("Up: thinner")
}

test "a step that's too steep is refused with its pane named, and a gentler one is saved" {
  set_time_limit(120s)
  tab = open_editor()
  for _ in 0..2 { tab.click("Take the last band from pane 2") }
  pick(tab, 2, 1, "cobalt, 8")
  pick(tab, 2, 2, "apricot, 12")
  before = saved_text(tab)
  tab.click("Save")
  expect refusal(tab)
    == "Nothing was changed. Pane 2 goes from 8 to 12 layers at band 2. Neighbors can differ by 3 at most."
  expect tab.is_focused("Pane 2, band 2: apricot, 12 layers")
  expect saved_text(tab) == before

  pick(tab, 2, 2, "lemon, 11")
  expect refusal(tab) == ""
  tab.click("Save")
  expect not is_open(tab) and tab.texts(css(".panes .name"))[1] == "cobalt, lemon"
}

test "a name of only spaces, or of 25 characters, is refused" {
  set_time_limit(120s)
  tab = open_editor()
  for (name, reason) in [
    ("   ", "The name is empty. Give it 1 to 24 characters."),
    ("W".repeat(25), "The name has 25 characters, and 24 is the most."),
  ] {
    tab.type("Name", name)
    tab.click("Save")
    expect refusal(tab) == "Nothing was changed. {reason}" and tab.is_focused("Name")
  }

  tab.type("Name", "W".repeat(24))
  tab.click("Save")
  tab.resize(360, 640)
  expect not is_open(tab) and not tab.overflows_horizontally(css("html"))
}

test "there's no way to three panes, nine panes, no bands or six, and Cancel changes nothing" {
  set_time_limit(120s)
  tab = open_editor()
  before = saved_text(tab)
  for (button, presses, counted, count) in [
    ("Add a pane", 2, "dialog li", 8),
    ("Remove pane 1", 4, "dialog li", 4),
    ("Add a band to pane 1", 1, "dialog li:first-child .band", 5),
    ("Take the last band from pane 1", 4, "dialog li:first-child .band", 1),
  ] {
    for _ in 0..presses { tab.click(button) }
    expect tab.is_disabled(button) and tab.count(css(counted)) == count
    expect tab.count(css(".band:focus")) == 1
  }

  tab.click("Cancel")
  expect tab.is_visible("Lanterns of your own") and saved_text(tab) == before
}

test "two editors that are open at once can't make a fifth design between them" {
  set_time_limit(120s)
  first = open_jobs(
    List.filled_by(3, at => own_job(own_design(List.filled(4, [5]), serial: u32(at + 1))))
  )
  second = open_page()
  for tab in [first, second] { tab.click("New design") }
  for tab in [first, second] { tab.click("Save") }
  expect refusal(second) == "Nothing was changed. There are 4 designs already, so delete one first."
  expect first.texts(css(".designs [aria-pressed]")) == ["Dusk", "Dusk", "Dusk", "Aurora"]
  expect not first.is_visible("New design")
}

test "a new design doesn't take the bench from a leaf that another tab has begun" {
  set_time_limit(120s)
  first = open_editor()
  second = open_page()
  second.click(role(:tab, "Ember"))
  push(second, 300ms)
  first.click("Save")
  expect not is_open(first) and second.texts(css("[aria-selected=true]")) == ["Ember"]
  second.click("Fresh block")
  second.click("Give it up")
  second.click(role(:tab, "Your own"))
  expect second.is_visible("Block 1 · 88 layers left")
}

test "the keyboard alone can pick a band, which the preview shows, and save the design" {
  set_time_limit(120s)
  tab = open_editor()
  tab.set_reduced_motion(true)
  first_pane = line_down(0.54, 20, 45, out_of: 60)
  before = lantern_colors(tab, first_pane, canvas: "dialog canvas")
  expect before.has(lemon) and not before.has(honey)
  for key in ["tab", "tab", "enter", "home", "down", "down", "down", "down", "enter"] {
    tab.press(key)
  }

  expect tab.is_focused("Pane 1, band 1: honey, 5 layers")
  after = lantern_colors(tab, first_pane, canvas: "dialog canvas")
  expect after.has(honey) and not after.has(lemon)
  for key in ["space", "m", "i", "enter", "shift+tab", "shift+tab", "enter"] { tab.press(key) }
  expect tab.texts(css(".wanted strong")) == ["mint, 10 layers"] and tab.is_enabled("New design")
}

test "on a phone, the editor's preview, bands and buttons fit, either way up" {
  set_time_limit(120s)
  tab = open_editor()
  tab.click("Add a band to pane 1")
  for (width, height) in [(360, 640), (667, 375), (800, 380)] {
    tab.resize(width, height)
    expect not tab.overflows_horizontally(css(".fields"))
    expect tab.bounding_box(css("#band-0-4")).width >= 36.0
    for target in [css("dialog canvas"), "Save", "Cancel"] {
      box = tab.bounding_box(target)
      expect box.x + box.width <= F64(width) and box.y + box.height <= F64(height)
    }
  }
}

fn grades(tab: BrowserTab) -> List<Text> { tab.texts(css(".panes small")) }

fn bands_shown(tab: BrowserTab) -> List<Text> { tab.texts(css(".panes .name")) }

// Goes on from the first column, with restarts downward that open columns 41 and 81.
fn finish_three_bands(tab: BrowserTab) {
  tap(tab, "Level", 39)
  for _ in 0..2 {
    tap(tab, "Down: thicker", 1)
    tap(tab, "Level", 39)
  }

  wait(1s)
}

test "a leaf is graded afresh as its pane's bands change, and the block stays as it is" {
  set_time_limit(180s)
  tab = open_jobs([own_job(dusk)])
  tab.press("space")
  expect tab.is_disabled("Change design")
  finish_three_bands(tab)
  expect tab.is_visible("Flawless") and tab.is_disabled("Change design")
  tab.click("Set it in the lantern")
  tab.click("Change design")
  expect tab.is_disabled("Difficulty")
  tab.click("Take the last band from pane 1")
  expect tab.is_visible("leaf 50%")
  tab.click("Save")
  tab.reload()
  expect grades(tab) == ["50%"] and tab.count(css(".panes .is-earned")) == 1
  expect tab.is_visible("Block 1 · 44 layers left")

  tab.click("Change design")
  tab.click("Add a band to pane 1")
  pick(tab, 1, 3, "magenta, 13")
  tab.type("Name", "Dawn")
  tab.click("Save")
  tab.reload()
  expect grades(tab) == ["100%"] and tab.is_visible("Dawn ★ 3/12")
  expect tab.is_visible("Block 1 · 44 layers left")
}

// Each leaf is a tenth less true than the one before it.
fn five_set_panes(serial: u32 = 1) -> Job {
  leaves = List.filled_by(5, pane => {
    some(Sheet.of((column, _) => if column < pane * 12 { 1 } else { 5 + pane }))
  })

  own_job(own_design([[5], [6], [7], [8], [9]], serial: serial), leaves: leaves)
}

test "removing a pane that holds a leaf asks first, and the rest keep their own" {
  set_time_limit(120s)
  tab = open_jobs([five_set_panes()])
  tab.click("Change design")
  for answer in ["Keep it", "Remove it"] {
    expect tab.count(css("dialog li")) == 5
    tab.click("Remove pane 2")
    tab.click(answer)
  }

  // Nothing goes until it's saved.
  click_each(tab, ["Add a pane", "Remove pane 4", "Remove it", "Add a pane", "Remove pane 5"])
  expect tab.count(css("dialog li")) == 4 and tab.count(css(".band:focus")) == 1
  tab.click("Cancel")
  expect grades(tab) == ["100%", "90%", "80%", "70%", "60%"]
  tab.click("Change design")
  tab.click("Remove pane 2")
  tab.click("Remove it")
  tab.click("Save")
  expect bands_shown(tab) == ["honey", "indigo", "cobalt", "aqua"]
  expect grades(tab) == ["100%", "80%", "70%", "60%"] and tab.is_visible("Dusk ★ 8/12")
  expect tab.is_visible("Block 1 · 55 layers left")

  // A fresh block goes by the bands as they now stand.
  tab.click("Fresh block")
  expect tab.is_visible("Block 2 · 43 layers left")
}

test "deleting a design asks first, and leaves the others as they were" {
  set_time_limit(120s)
  tab = open_jobs([own_job(dusk), five_set_panes(serial: 2)])
  tab.click("Change design")
  before = saved_text(tab)
  for answer in ["Keep it", "Delete it"] {
    expect saved_text(tab) == before
    tab.click("Delete")
    tab.click(answer)
  }

  expect tab.texts(css(".designs [aria-pressed]")) == ["Dusk ★ 11/15"]
  expect grades(tab) == ["100%", "90%", "80%", "70%", "60%"]
  click_each(tab, ["Change design", "Delete", "Delete it"])
  expect tab.is_visible("Lanterns of your own")
}

test "when the last of three designs is deleted, the first takes the bench" {
  set_time_limit(180s)
  tab = open_bench()
  tab.click(role(:tab, "Your own"))
  for at, name in ["One", "Two", "Three"] {
    tab.click(if at == 0 { "Design a lantern" } else { "New design" })
    tab.type("Name", name)
    tab.click("Save")
  }

  expect tab.texts(css(".designs [aria-pressed=true]")) == ["Three"]
  click_each(tab, ["Change design", "Delete", "Delete it"])
  expect tab.texts(css(".designs [aria-pressed]")) == ["One", "Two"]
  expect tab.texts(css(".designs [aria-pressed=true]")) == ["One"]
}

type Stage = pushing | paused | loose

test "a design can't be changed or deleted while another tab has a leaf for it" {
  set_time_limit(480s)
  stage = each(Stage.all)
  first = open_jobs([own_job(dusk)])
  first.click("Change design")
  pick(first, 1, 1, "mint, 10")

  // Nothing here looks at the preview, which is slow to draw.
  first.set_frame_rate(1)
  second = open_page()
  second.key_down("space")
  if stage == :loose { wait(10s) }
  if stage != :pushing { second.key_up("space") }

  for presses in [["Save"].list(), ["Delete", "Delete it"]] {
    click_each(first, presses)
    expect refusal(first)
      == if stage == :loose {
        "Nothing was changed. This design has a leaf awaiting its verdict. Decide on that first."
      } else {
        "Nothing was changed. This design has a leaf under way. Finish it, or give it up, first."
      }
  }

  // With no pause, it's 11 layers thick for 24 columns and then slips away from every band.
  if stage == :paused { finish_three_bands(second) } else { wait(10s) }
  share = if stage == :paused { 100 } else { 20 }
  expect bands_shown(second)[0] == "lemon, apricot, magenta"
  expect second.texts(css(".figures")) == ["{share}% true to its bands · covers 100% of the pane"]
}

test "a pane that was empty when it was removed doesn't take a leaf that's been set since" {
  set_time_limit(120s)
  first = open_jobs([own_job(own_design([[5], [6], [7], [8], [9]]))])
  first.click("Change design")
  first.click("Remove pane 1")
  second = open_page()
  push(second, 6s)
  second.click("Set it in the lantern")
  first.click("Save")
  expect refusal(first)
    == "Nothing was changed. This tab had fallen behind another, and is now up to date."
  expect first.count(css("dialog li")) == 5 and first.is_visible("leaf 20%")
  expect grades(second) == ["20%"] and bands_shown(second).size == 5
}

// What another tab would save, after these presses in the editor.
fn save_after(tab: BrowserTab, presses: [Str]) -> Workshop {
  rehearse(tab, () => {
    tab.click("Change design")
    click_each(tab, presses)
  })
}

test "in a tab that has missed a change, another only brings it up to date" {
  set_time_limit(180s)
  presses = each(
    ["Change design", "Add a pane", "Save"],
    ["Change design", "Delete", "Delete it"],
    ["New design", "Add a pane", "Save"],
  )

  tab = open_jobs([own_job(dusk)])
  miss(tab, save_after(tab, ["Take the last band from pane 1", "Save"]))
  click_each(tab, presses)
  expect refusal(tab)
    == "Nothing was changed. This tab had fallen behind another, and is now up to date."
  tab.click("Cancel")
  expect tab.texts(css(".designs [aria-pressed]")) == ["Dusk"]
  expect bands_shown(tab).size == 4 and bands_shown(tab)[0] == "lemon, apricot"
}

test "a design that another tab has deleted isn't brought back by a save" {
  set_time_limit(120s)
  tab = open_jobs([own_job(dusk)])
  miss(tab, save_after(tab, ["Delete", "Delete it"]))
  tab.click("Change design")
  tab.click("Save")
  expect tab.has_text(css(".toast"), "That design has been deleted in another tab")
  expect not is_open(tab) and tab.is_visible("Lanterns of your own")
}

test "a tab that has missed a change doesn't begin a leaf for the old bands" {
  set_time_limit(120s)
  tab = open_jobs([own_job(dusk)])
  miss(tab, save_after(tab, [css("#band-0-0"), role(:option, "mint, 10"), "Save"]))
  push(tab, 300ms)
  expect tab.is_enabled("Change design") and tab.count(css("li[aria-current=true]")) == 0
  push(tab, 300ms)
  expect tab.texts(css("li[aria-current=true]")) == ["10"]
}

test "the editor survives someone who presses things at random" {
  set_time_limit(180s)
  tab = open_jobs([five_set_panes()])
  tab.set_frame_rate(2)
  tab.click("Change design")
  tab.run_random_steps(40)
}
