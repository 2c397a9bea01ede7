// What the page says about a peel or a design.
import ./rules/bands { Bands, steepest_step }
import ./rules/block { FlawKind }
import ./rules/colors { name_of }
import ./rules/course { Advice }
import ./rules/design { fewest_panes, longest_name, most_panes }
import ./rules/draft { Draft, Problem }
import ./rules/peel { Tilt }
import ./rules/sheet { Layers }

pub fn describe_thickness(thickness: Layers) -> Text {
  "{name_of(thickness)}, {thickness.with_noun("layer", "layers")}"
}

pub fn name_bands(bands: Bands) -> Text { bands.layers.map(band => name_of(band)).join(", ") }

pub fn say(advice: Advice) -> Text {
  match advice {
    :begin => "Hold Space, or press on the block, to ease the blade in."
    :let_go => "Let go! Much more strain and the crack will slip."
    :beware(kind) => "{flaw_name(kind)} ahead. Stop just short of them."
    :dodge(kind, tilt) => "{flaw_name(kind)}! Pause, and push as the blade tips {tilt.name}."
    :pass_by => "Stay on this layer until you're past the flaw."
    :band_coming(band, 0) => "Next is {name_of(band)}: stay level."
    :band_coming(band, change) =>
      "Next is {name_of(band)}: {describe_step(change)}. Stop at the step."
    :correct(tilt) => "{fault(tilt)}. Pause, and push as the blade tips {tilt.name}."
    :keep_pushing => "Good. Keep an eye on the strain."
    :resume => "Let the strain ease, then push while the blade is level."
  }
}

fn describe_step(change: Int) -> Text {
  "{change.abs().with_noun("layer", "layers")} {if change > 0 { "down" } else { "up" }}"
}

table flaw_name(kind: FlawKind) -> Str {
  :garnet => "Garnets"
  :bubble => "Bubbles"
}

table fault(cure: Tilt) -> Str {
  :up  => "Too thick"
  else => "Too thin"
}

pub table describe_aim(aim: Tilt) -> Str {
  :up    => "Up: thinner"
  :level => "Level"
  :down  => "Down: thicker"
}

pub fn describe_removal(draft: Draft, pane: Int) -> Text {
  loss = "Once you save the design, that leaf is gone for good."
  if not draft.holds_last_choice(pane) { return loss }
  "{loss} So is any leaf that it replaced, since setting it can't be taken back then."
}

pub fn describe_problem(problem: Problem, draft: Draft) -> Text {
  match problem {
    :no_name => "The name is empty. Give it 1 to {longest_name} characters."
    :long_name(characters) =>
      "The name has {characters} characters, and {longest_name} is the most."
    :pane_count(count) =>
      "There are {count} panes, and a lantern has {fewest_panes} to {most_panes}."
    :steep_step(pane, band) => {
      layers = draft.panes[pane].bands.layers
      "Pane {pane + 1} goes from {layers[band - 1]} to {layers[band]} layers at band {band + 1}. "
        + "Neighbors can differ by {steepest_step} at most."
    }
  }
}
