// What the page says about a peel.
import ./rules/bands { Bands }
import ./rules/block { FlawKind }
import ./rules/colors { name_of }
import ./rules/course { Advice }
import ./rules/peel { Tilt }
import ./rules/sheet { Layers }

pub fn describe_thickness(thickness: Layers) -> Text {
  "{name_of(thickness)}, {thickness.with_noun("layer", "layers")}"
}

pub fn name_bands(bands: Bands) -> Text { bands.layers.map(band => name_of(band)).join(", ") }

pub fn say(advice: Advice) -> Text {
  match advice {
    :begin => "Hold Space, or press on the block, to ease the blade in."
    :let_go => "Let go! Much more strain and the crack will slip."
    :beware(kind) => "{flaw_name(kind)} ahead. Stop just short of them."
    :dodge(kind, tilt) => "{flaw_name(kind)}! Pause, and push as the blade tips {tilt.name}."
    :pass_by => "Stay on this layer until you're past the flaw."
    :band_coming(band, change) =>
      "Next is {name_of(band)}: {describe_step(change)}. Stop at the step."
    :correct(tilt) => "{fault(tilt)}. Pause, and push as the blade tips {tilt.name}."
    :keep_pushing => "Good. Keep an eye on the strain."
    :resume => "Let the strain ease, then push while the blade is level."
  }
}

// A thicker band lies deeper in the block.
fn describe_step(change: Int) -> Text {
  "{change.abs().with_noun("layer", "layers")} {if change > 0 { "down" } else { "up" }}"
}

table flaw_name(kind: FlawKind) -> Str {
  :garnet => "Garnets"
  :bubble => "Bubbles"
}

table fault(cure: Tilt) -> Str {
  :up  => "Too thick"
  else => "Too thin"
}

pub table describe_aim(aim: Tilt) -> Str {
  :up    => "Up: thinner"
  :level => "Level"
  :down  => "Down: thicker"
}
