import test_tabs { css, wait }
import ./helpers/playing { open_bench }
import ./helpers/saves { put_on_bench, saved_text }
import ./rules/block { Block }
import ./rules/samples { flat_block }
import ./rules/sheet { Sheet }

with test_tabs

const thin_block = Block { surface: Sheet.even(9) }

test "Space doesn't take a fresh block just because a pane that's too thick was chosen" {
  set_time_limit(120s)
  tab = open_bench()
  put_on_bench(tab, thin_block)
  for pane in ["honey", "lemon"] { tab.click(pane) }
  tab.press("space")
  expect tab.is_visible("Block 1 · 9 layers left")
  expect tab.is_focused("lemon") and tab.is_visible("This block is too thin for lemon")

  for _ in 0..12 {
    if not tab.is_focused("Take a fresh block") { tab.press("shift+tab") }
  }

  tab.press("space")
  expect tab.is_visible("Block 2 · 55 layers left") and tab.is_focused("Push the blade")
}

test "Space doesn't throw a leaf away just because a pane that it doesn't suit was chosen" {
  set_time_limit(120s)
  tab = open_bench()
  put_on_bench(tab, flat_block(), loose: Sheet.even(12))
  expect tab.is_visible("Flawless") and tab.is_focused("Set it in the lantern")
  tab.click("honey")
  tab.press("space")
  expect tab.texts(css(".figures")) == ["0% honey · covers 100% of the pane"]
  expect tab.is_focused("honey")
}

// The leaf suits just apricot, and the thin block just honey.
test "from any pane to any other, the focus stays on it, and Space pushes or else does nothing" {
  set_time_limit(240s)
  (block, is_loose) = (each(flat_block(), thin_block), each(false, true))
  is_by_key = each(false, true)
  tab = open_bench()
  put_on_bench(tab, block, loose: if is_loose { Sheet.even(12) } else { none })

  // On a phone the panes are under the first screenful, so a moved focus would scroll them away.
  tab.resize(390, 800)
  panes = ["apricot", "honey", "magenta", "lemon"]
  for at in [0, 1, 0, 2, 0, 3, 1, 2, 1, 3, 2, 3, 0, 1] {
    tab.focus(panes[at])
    place = tab.bounding_box(panes[at])
    if is_by_key { tab.press("enter") } else { tab.click(panes[at]) }
    wait(100ms)
    expect tab.is_focused(panes[at]) and tab.bounding_box(panes[at]) == place
    if tab.count(css(".push:enabled")) == 0 {
      before = saved_text(tab)
      tab.press("space")
      expect tab.is_focused(panes[at]) and saved_text(tab) == before
    }
  }

  tab.key_down("space")
  expect tab.is_visible("Pushing") == not is_loose
}
