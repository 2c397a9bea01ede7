// Turns columns and heights into points of the side view.
import ../rules/peel { Peel, breaking_strain }
import ../rules/sheet { Column, columns }
import ./easel { Easel, Point, mix }
import ./profile { Camera }

// This many pixels are kept clear over the leaf.
const top_margin = 6.0

pub data Lens {
  width: F64,
  height: F64,
  left: F64,
  column_width: F64,
  layer_height: F64,
  top_height: F64,
  // How large to draw the blade and the pointers, which is 1 on a laptop.
  scale: F64,
  tip: F64,
  strain: F64,
  // The most that the leaf can rise, in pixels, and stay in the picture.
  headroom: F64,
  // This goes from 0 to 1 as a leaf that has come free straightens out.
  freedom: F64,
}

pub fn Lens.new(easel: Easel, camera: Camera, peel: Peel, seconds_free: F64) -> Lens {
  frame = easel.block_frame()
  layer_height = easel.height / (camera.top - camera.bottom)
  peak = peel.split.block.surface.points.max() else panic("a sheet has points")
  Lens {
    width: easel.width,
    height: easel.height,
    left: frame.left,
    column_width: frame.width / F64(columns),
    layer_height,
    top_height: camera.top,
    scale: (easel.width / 900.0).clamp(0.6, 1.25),
    tip: peel.tip(),
    strain: F64(peel.strain) / F64(breaking_strain),
    headroom: max((camera.top - F64(peak)) * layer_height - top_margin, 0.0),
    freedom: min(seconds_free / 0.6, 1.0),
  }
}

pub fn Lens.at(self, column: F64, height: F64) -> Point {
  Point { x: @left + column * @column_width, y: (@top_height - height) * @layer_height }
}

// The column that's nearest to this place across the picture.
pub fn Lens.column_at(self, x: F64) -> Column {
  ((x - @left) / @column_width).floor().to_int_clamped(0, columns - 1)
}

// How many pixels the leaf has been prized up at this column. Strain bends it more sharply.
pub fn Lens.lift(self, column: F64) -> F64 {
  behind = max(@tip - column, 0.0) * @column_width / @scale
  reach = 66.0 - 22.0 * @strain
  bend = behind * behind / (behind * behind + reach * reach)
  min(@scale * (42.0 + 10.0 * @strain), @headroom) * mix(bend, 1.0, @freedom)
}

pub fn Lens.lifted(self, column: F64, height: F64) -> Point {
  point = @at(column, height)
  Point { x: point.x, y: point.y - @lift(column) }
}
