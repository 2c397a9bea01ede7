// Players' saves have to go on loading, so these are written out, and not made by the saved types.
import json { RawJson }
import test_tabs { css, role, wait }
import ./helpers/playing { click_each, findings, open_bench, push }
import ./helpers/saves { load, saved_text }
import ./rules/block { Block, Span }
import ./rules/draft { Draft }
import ./rules/job { Job }
import ./rules/samples { flat_block }
import ./rules/sheet { Column, Lane, Sheet }

with test_tabs

fn written_sheet(sheet: Sheet) -> RawJson { json.fill_raw(`{"points":?}`, sheet.points) }

fn written_span(span: Span) -> RawJson {
  json.fill_raw(`{"first":?,"last":?}`, span.first, span.last)
}

fn written_block(block: Block) -> RawJson {
  flaws = block.flaws.map(
    flaw => json.fill_raw(
      `{"kind":?,"columns":?,"lanes":?,"heights":?}`,
      if flaw.kind == :garnet { "garnet" } else { "bubble" },
      written_span(flaw.columns),
      written_span(flaw.lanes),
      written_span(flaw.heights),
    )
  )

  json.fill_raw(`{"surface":?,"flaws":?}`, written_sheet(block.surface), flaws)
}

fn written_crack(
  block: Block,
  leaf: Sheet,
  front: List<Int?>,
  reached: Int,
  marks: List<RawJson>,
) -> RawJson {
  json.fill_raw(
    `{"split":{"block":?,"leaf":?,"front":?,"reached":?},"marks":?}`,
    written_block(block),
    written_sheet(leaf),
    front,
    reached,
    marks,
  )
}

// A push that's never let go slips at column 24, and at every tenth after that.
fn slips_by(column: Column) -> Int { max(column - 14, 0) / 10 }

fn written_slips(columns: [Int]) -> List<RawJson> {
  columns.map(column => json.fill_raw(`{"column":?,"cause":"slipped"}`, column))
}

// Its first leaf has been thrown away.
fn written_ember() -> RawJson {
  block = Job(:ember).block
  leaf = Sheet.of((column, _) => 12 - slips_by(column))
  marks = written_slips([24, 34, 44, 54, 64, 74, 84, 94, 104, 114])
  json.fill_raw(
    `{"design":"ember","block":?,"blocks_used":1,"panes":[null,null,null,null],"chosen":0,"last_choice":{"pane":0,"fate":{"thrown_away":?},"finished":?}}`,
    written_block(block.without(leaf)),
    written_sheet(leaf),
    written_crack(block, leaf, List.filled(24, some(53)), 120, marks),
  )
}

// In Aurora's first leaf, bubbles thicken the last 11 lanes, and then garnets thin four of them.
fn streak_at(column: Column, lane: Lane) -> Int {
  if lane < 13 or column < 70 { return 0 }
  if column < 84 { return [1, 1, 2, 2, 3, 3, 3, 2, 2, 1, 1][lane - 13] }
  [-2, -1, -1, 0, 3, 3, 3, 2, 2, 1, 1][lane - 13]
}

// Its first leaf has been taken back, and its second is set aside.
fn written_aurora() -> RawJson {
  block = Job.of_design(Draft().to_design(1) else panic("the draft is refused"), :ember).block
  leaf = Sheet.of((column, lane) => max(11 - slips_by(column) + streak_at(column, lane), 0))
  front = List.filled(13, some(87)) + [none, none, none, 87, 84, 84, 84, 85, 85, 86, 86]
  marks = written_slips([24, 34, 44, 54, 64])
    + [json.fill_raw(`{"column":70,"cause":{"struck":"bubble"}}`)]
    + written_slips([74, 84])
    + [json.fill_raw(`{"column":84,"cause":{"struck":"garnet"}}`)]
    + written_slips([94, 104, 114])
  begun = Sheet.of((column, _) => if column < 8 { 10 } else { 0 })
  json.fill_raw(
    `{"design":"ember","own":?,"block":?,"blocks_used":1,"panes":[null,null,null,null,null,null],"chosen":0,"loose":?,"finished":?,"set_aside":{"pane":1,"progress":?}}`,
    json.fill_raw(
      `{"serial":1,"name":"Aurora","panes":[{"layers":[11,12,13,14]},{"layers":[10,9,8,7]},{"layers":[16,15,14,13]},{"layers":[4,5,6,7]},{"layers":[9,10,11,12]},{"layers":[13,14,15]}]}`
    ),
    written_block(block.without(leaf)),
    written_sheet(leaf),
    written_crack(block, leaf, front, 120, marks),
    written_crack(block.without(leaf), begun, List.filled(24, some(67)), 8, []),
  )
}

fn written_workshop() -> Text {
  json.fill(
    `{"design":"ember","jobs":[?],"own_jobs":[[1,?]],"designs_made":1,"is_on_own":true,"own_serial":1}`,
    written_ember(),
    written_aurora(),
  )
}

test "the page writes a save with an offer, a design and a waiting leaf in just this form" {
  set_time_limit(120s)
  tab = open_bench()
  push(tab, 10s)
  click_each(tab, ["Peel another", role(:tab, "Your own"), "Design a lantern", "Save"])
  push(tab, 10s)
  tab.click("Set it in the lantern")
  wait(300ms)
  push(tab, 500ms)
  tab.click("Take it back")
  expect saved_text(tab) == written_workshop()
}

test "a save with an offer, a design and a waiting leaf loads with all three" {
  set_time_limit(120s)
  tab = open_bench()
  load(tab, written_workshop())
  expect tab.texts(css(".figures")) == ["20% true to its bands · covers 99% of the pane"]
  expect tab.is_visible("Your next leaf is waiting.")
  expect tab.is_disabled(role(:tab, "Ember")) and tab.is_disabled("Change design")

  tab.click("Peel another")
  expect tab.texts(css(".wanted > *")) == ["Pane 2, band 1 of 4, wants", "mint, 10 layers"]
  expect tab.texts(css("li[aria-current=true]")) == ["10"]
  expect tab.is_visible("Block 1 · 77 layers left")

  click_each(tab, ["Fresh block", "Give it up", role(:tab, "Ember"), "Take it back"])
  expect findings(tab) == [
    "Pretty, but the wrong color",
    "20% apricot · covers 100% of the pane",
    "The next star is at 40%.",
  ]

  expect tab.is_focused("Peel another") and tab.is_visible("Block 1 · 43 layers left")
}

// This is written out as the page saved it then, with a leaf set, one loose and one under way.
test "a save from before there were designs still loads" {
  set_time_limit(120s)
  (block, leaf) = (flat_block(), Sheet.even(12))
  begun = Sheet.of((column, _) => if column < 2 { 8 } else { 0 })
  ember = json.fill(
    `{"design":"ember","block":?,"blocks_used":2,"panes":[?,null,null,null],"chosen":1,"loose":?}`,
    block,
    leaf,
    leaf,
  )

  tide = json.fill(
    `{"design":"tide","block":?,"blocks_used":1,"panes":[null,null,null,null,null],"chosen":0,"progress":{"split":{"block":?,"leaf":?,"front":?,"reached":2},"marks":[]}}`,
    block,
    block,
    begun,
    List.filled(24, 42),
  )

  tab = open_bench()
  load(tab, "\{\"design\":\"ember\",\"jobs\":[{ember},{tide}]}")
  expect tab.is_visible(role(:tab, "Ember ★ 3/12")) and tab.is_visible("Block 2 · 50 layers left")
  expect tab.texts(css(".figures")) == ["0% honey · covers 100% of the pane"]

  // That leaf has no crack to remember, and can be taken back all the same.
  click_each(tab, ["Set it in the lantern", "Take it back"])
  expect tab.texts(css(".figures")) == ["0% honey · covers 100% of the pane"]
  tab.click(role(:tab, "Tide"))
  expect tab.texts(css("li[aria-current=true]")) == ["8"] and tab.is_disabled("aqua")
}

test "a save from before a verdict could be taken back loads, with nothing to take back" {
  set_time_limit(120s)
  ember = json.fill(
    `{"design":"ember","own":null,"block":?,"blocks_used":1,"panes":[?,null,null,null],"chosen":1,"progress":null,"loose":null,"finished":null}`,
    flat_block(),
    Sheet.even(12),
  )

  rest = `"own_jobs":[],"designs_made":0,"is_on_own":false,"own_serial":0`
  tab = open_bench()
  load(tab, "\{\"design\":\"ember\",\"jobs\":[{ember}],{rest}}")
  expect tab.is_visible(role(:tab, "Ember ★ 3/12")) and not tab.is_visible("Take it back")
}
