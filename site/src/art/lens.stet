// Turns columns and heights into points of the side view.
import ../rules/peel { Peel, breaking_strain }
import ../rules/sheet { columns }
import ./easel { Easel, Point }
import ./profile { Camera }

pub data Lens {
  left: F64,
  column_width: F64,
  layer_height: F64,
  top_height: F64,
  // How large to draw the blade and the pointers, which is 1 on a laptop.
  scale: F64,
  tip: F64,
  strain: F64,
  // How many pixels the whole leaf has risen since it came free.
  float: F64,
}

pub fn Lens.new(easel: Easel, camera: Camera, peel: Peel, seconds_free: F64) -> Lens {
  frame = easel.block_frame()
  Lens {
    left: frame.left,
    column_width: frame.width / F64(columns),
    layer_height: easel.height / (camera.top - camera.bottom),
    top_height: camera.top,
    scale: (easel.width / 900.0).clamp(0.6, 1.25),
    tip: peel.tip(),
    strain: F64(peel.strain) / F64(breaking_strain),
    float: seconds_free * seconds_free * easel.height * 1.4,
  }
}

pub fn Lens.at(self, column: F64, height: F64) -> Point {
  Point { x: @left + column * @column_width, y: (@top_height - height) * @layer_height }
}

// How many pixels the leaf has been prized up at this column. Strain bends it more sharply.
pub fn Lens.lift(self, column: F64) -> F64 {
  behind = max(@tip - column, 0.0) * @column_width / @scale
  reach = 66.0 - 22.0 * @strain
  @scale * (42.0 + 10.0 * @strain) * behind * behind / (behind * behind + reach * reach) + @float
}

pub fn Lens.lifted(self, column: F64, height: F64) -> Point {
  point = @at(column, height)
  Point { x: point.x, y: point.y - @lift(column) }
}
