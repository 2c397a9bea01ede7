// The block from the side, where the player steers.
import browser
import ../rules/bands { Bands }
import ../rules/block { Flaw }
import ../rules/colors { color_of }
import ../rules/peel { Peel }
import ../rules/sheet { columns }
import ../rules/threat { threat_of }
import ./blade { draw_aim, draw_blade }
import ./easel { Easel, Point, add_line, fill_shape, scatter, stroke_line }
import ./flaws { Grain, draw_grains }
import ./labels { draw_labels }
import ./lens { Lens }
import ./profile { Camera, Slice, guide_of, has_in_frame, profile_of }

pub fn draw_section(easel: Easel, camera: Camera, peel: Peel, wanted: Bands, seconds_free: F64) {
  claim every flaw in peel.split.block.flaws {
    if has_in_frame(camera, flaw) { draw_flaw(flaw: flaw) called }
  }

  (pen, lens) = (easel.pen, Lens(easel, camera, peel, seconds_free))
  profile = profile_of(peel.split)
  draw_block(pen, lens, camera, profile)
  for flaw in peel.split.block.flaws {
    if F64(flaw.heights.last + 1) > camera.bottom { draw_flaw(pen, lens, flaw, peel, profile) }
  }

  guide = guide_of(profile, wanted)
  draw_guide(pen, lens, guide, wanted)
  draw_leaf(pen, lens, profile[..peel.split.reached])
  if not peel.split.is_over() { draw_blade(pen, lens, peel) }
  draw_labels(pen, lens, peel.marks, profile, guide)
  if not peel.split.is_over() { draw_aim(pen, lens, peel, wanted) }
}

// A stepped line along the block, at each column's height.
fn skyline(lens: Lens, heights: [Int]) -> List<Point> {
  var points = List<Point>()
  for column, height in heights {
    points.push(lens.at(F64(column), F64(height)))
    points.push(lens.at(F64(column + 1), F64(height)))
  }

  points
}

fn draw_block(pen: CanvasRenderingContext2D, lens: Lens, camera: Camera, profile: [Slice]) {
  base = [lens.at(F64(columns), 0.0), lens.at(0.0, 0.0)]
  ridges = profile.map(slice => if slice.leaf > 0 { slice.floor } else { Int(slice.ridge) })
  pen.fill_style = "rgb(120 100 80 / 0.22)"
  fill_shape(pen, skyline(lens, ridges) + base)

  top = skyline(lens, profile.map(slice => slice.floor))
  pen.save()
  pen.begin_path()
  add_line(pen, top + base)
  pen.clip()
  for layer in camera.bottom.floor().to_int_clamped(0, 200)..camera.top.to_int_clamped(0, 200) {
    corner = lens.at(0.0, F64(layer + 1))
    width = lens.column_width * F64(columns)
    pen.fill_style = "hsl({(22.0 + 14.0 * scatter(layer, 5)).round()} 17% {15 + layer % 2 * 4}%)"
    pen.fill_rect(corner.x, corner.y, width, lens.layer_height + 1.0)
    pen.fill_style = "rgb(255 230 190 / 0.11)"
    pen.fill_rect(corner.x, corner.y - 0.5, width, 1)
  }

  pen.restore()
  stroke_line(pen, top, "rgb(255 230 190 / 0.55)", 1.5)
}

// A flaw that's over the crack rises with the leaf.
fn draw_flaw(pen: CanvasRenderingContext2D, lens: Lens, flaw: Flaw, peel: Peel, profile: [Slice]) {
  slice = profile.get(flaw.columns.first) else return
  is_in_leaf = slice.leaf > 0 and flaw.heights.first > slice.floor
  lift = if is_in_leaf {
    lens.lift(F64(flaw.columns.first + flaw.columns.last + 1) / 2.0)
  } else {
    0.0
  }

  near = lens.at(F64(flaw.columns.first), F64(flaw.heights.last) + 0.55)
  far = lens.at(F64(flaw.columns.last + 1), F64(flaw.heights.first) - 0.55)
  size = Point { x: (far.x - near.x) / 2.0, y: (far.y - near.y) / 2.0 }
  center = Point { x: near.x + size.x, y: near.y + size.y - lift }
  draw_grains(pen, flaw.kind, [Grain { center, size }], threat_of(flaw, peel.split))
}

// Each band's stretch of the guide has that band's color, and begins with the step that leads to
// it.
fn draw_guide(pen: CanvasRenderingContext2D, lens: Lens, guide: [Int], wanted: Bands) {
  (points, per_band) = (skyline(lens, guide), 2 * wanted.length())
  for band, thickness in wanted.layers {
    line = points[max(band * per_band - 1, 0)..(band + 1) * per_band]
    stroke_line(pen, line, color_of(thickness).css(opacity: 0.22), 6.0)
    pen.set_line_dash([7.0, 5.0])
    stroke_line(pen, line, color_of(thickness).css(), 2.0)
    pen.set_line_dash(List<F64>())
  }
}

fn draw_leaf(pen: CanvasRenderingContext2D, lens: Lens, opened: [Slice]) {
  var start = 0
  for end in 1..=opened.size {
    if opened.get(end) == opened[start] { continue }
    if opened[start].leaf > 0 { draw_stretch(pen, lens, opened[start], start, end) }
    start = end
  }
}

// A stretch of the leaf that's all of one thickness. From the side it's clear, so its faces are
// marked with the color that it has from above.
fn draw_stretch(pen: CanvasRenderingContext2D, lens: Lens, slice: Slice, start: Int, end: Int) {
  lines = List.filled_by(slice.leaf + 1, layer => {
    List.filled_by(
      end - start + 1,
      step => lens.lifted(F64(start + step), F64(slice.floor + layer)),
    )
  })

  pen.fill_style = "rgb(225 215 235 / 0.17)"
  fill_shape(pen, lines[0] + lines[slice.leaf].reversed())
  for line in lines { stroke_line(pen, line, "rgb(255 245 235 / 0.3)", 1.0) }
  for face in [0, slice.leaf] {
    stroke_line(pen, lines[face], color_of(slice.leaf).css(), 4.0)
  }
}
