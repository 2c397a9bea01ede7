// The block from above. Whatever the crack has freed lights up between the polarizers.
import browser
import ../rules/block { Block, Flaw }
import ../rules/colors { color_of }
import ../rules/course { surface_height }
import ../rules/peel { Peel, breaking_strain }
import ../rules/sheet { Sheet, columns, lanes }
import ../rules/threat { Threat, could_meet, threat_of }
import ./easel { Easel, Frame, Point, add_line, fill_shape, glow, scatter, stroke_line }
import ./flaws { Grain, draw_grains }
import ./grain { corner, line_across, outline }
import ./leaf { paint_by_thickness, paint_leaf, trace_steps }

pub fn draw_plan(easel: Easel, peel: Peel) {
  claim every flaw in peel.split.block.flaws {
    if could_meet(flaw, peel.split, columns) { draw_flaw(flaw: flaw) called }
  }

  (pen, frame) = (easel.pen, easel.block_frame())
  draw_halo(pen, frame, peel.split.leaf)
  draw_blade(pen, frame, peel.tip())
  draw_block(pen, frame, peel.split.block)
  for flaw in peel.split.block.flaws {
    threat = threat_of(flaw, peel.split)
    if threat != :clear { draw_flaw(pen, frame, flaw, threat) }
  }

  if not peel.has_begun() { return }
  front = line_across(frame, peel.tip())
  if not peel.split.is_over() {
    draw_front(pen, front, F64(peel.strain) / F64(breaking_strain))
  }

  pen.save()
  if not peel.split.is_over() { clip_behind(easel, front) }
  paint_leaf(pen, frame, peel.split.leaf)
  trace_steps(pen, frame, peel.split.leaf, "rgb(255 255 255 / 0.4)")
  pen.restore()
}

// The block narrows at its far end, so the leaf behind the front can be broader than the front is.
fn clip_behind(easel: Easel, front: [Point]) {
  over = [0.0, front[0].x].map(x => Point { x, y: 0.0 })
  under = [front[lanes].x, 0.0].map(x => Point { x, y: easel.height })
  easel.pen.begin_path()
  add_line(easel.pen, over + front + under)
  easel.pen.clip()
}

// A leaf that has come off the block, by itself.
pub fn draw_loose_leaf(easel: Easel, leaf: Sheet) {
  frame = easel.block_frame()
  draw_halo(easel.pen, frame, leaf)
  easel.pen.fill_style = "#15131c"
  fill_shape(easel.pen, outline(frame))
  paint_leaf(easel.pen, frame, leaf)
  trace_steps(easel.pen, frame, leaf, "rgb(255 255 255 / 0.4)")
}

// Light spills round the leaf. It's painted first, so that it can't change the leaf's own colors.
fn draw_halo(pen: CanvasRenderingContext2D, frame: Frame, leaf: Sheet) {
  for column in 4..columns by 8 {
    for lane in [1, lanes - 1] {
      thickness = leaf.at(column, lane)
      if thickness == 0 { continue }
      glow(
        pen,
        corner(frame, column, lane),
        frame.width * 0.13,
        color_of(thickness).channels(),
        0.22,
      )
    }
  }
}

// The blade goes under the leaf, so all that shows is what has yet to go in.
fn draw_blade(pen: CanvasRenderingContext2D, frame: Frame, tip: F64) {
  (middle, half) = (frame.top + frame.height / 2.0, frame.height * 0.13)
  point = min(frame.left * 0.78 + tip / F64(columns) * frame.width, frame.left * 1.8)
  steel = pen.create_linear_gradient(0, middle - half, 0, middle + half)
  for (at, color) in [(0.0, "#dfe6ee"), (0.48, "#9aa6b5"), (0.52, "#66717f"), (1.0, "#8d99a8")] {
    steel.add_color_stop(at, color)
  }

  pen.fill_style = steel
  pen.begin_path()
  pen.move_to(0, middle - half)
  pen.line_to(point - half * 2.0, middle - half)
  pen.quadratic_curve_to(point - half * 0.6, middle - half, point, middle)
  pen.quadratic_curve_to(point - half * 0.6, middle + half, point - half * 2.0, middle + half)
  pen.line_to(0, middle + half)
  pen.fill()
}

// The block is too thick to see through. Its higher terraces catch more of the light.
fn draw_block(pen: CanvasRenderingContext2D, frame: Frame, block: Block) {
  sheen = pen.create_linear_gradient(frame.left, 0, frame.left + frame.width, frame.height * 1.6)
  for at, color in ["#40362e", "#6a5a48", "#4a3e35", "#342d2b", "#5a4d44", "#7a6a56", "#3c332e"] {
    sheen.add_color_stop(F64(at) / 6.0, color)
  }

  pen.fill_style = sheen
  fill_shape(pen, outline(frame))
  pen.stroke_style = "rgb(255 236 200 / 0.35)"
  pen.line_width = 1
  pen.stroke()
  draw_glints(pen, frame)
  edge = surface_height(block, 0)
  paint_by_thickness(pen, frame, block.surface, height => {
    if height == edge { return none }
    opacity = min(F64((height - edge).abs()) * 0.07, 0.35).to_fixed(2)
    some(if height > edge { "rgb(255 240 215 / {opacity})" } else { "rgb(0 0 0 / {opacity})" })
  })

  trace_steps(pen, frame, block.surface, "rgb(255 236 200 / 0.45)")
}

// Fine scratches lie along the crystal's three axes.
fn draw_glints(pen: CanvasRenderingContext2D, frame: Frame) {
  for i in 0..70 {
    at = frame.place(Point { x: 0.09 + 0.82 * scatter(i, 1), y: 0.14 + 0.72 * scatter(i, 2) })
    (angle, reach) = (F64(i % 3 * 60).to_radians(), frame.height * 0.1 * scatter(i, 3))
    (dx, dy) = (angle.cos() * reach, angle.sin() * reach)
    ends = [Point { x: at.x - dx, y: at.y - dy }, Point { x: at.x + dx, y: at.y + dy }]
    stroke_line(pen, ends, "rgb(255 240 210 / 0.07)", 1.0)
  }
}

// The grains are strung out over all of the lanes that the flaw blocks.
fn draw_flaw(pen: CanvasRenderingContext2D, frame: Frame, flaw: Flaw, threat: Threat) {
  column = min((flaw.columns.first + flaw.columns.last + 1) / 2, columns)
  var grains = List<Grain>()
  for pair in flaw.lanes.first..=flaw.lanes.last by 2 {
    lane = min(min(pair + 1, flaw.lanes.last), lanes)
    radius = frame.height / F64(lanes) * (0.95 + 0.45 * scatter(column, lane))
    grains.push(Grain { center: corner(frame, column, lane), size: Point { x: radius, y: radius } })
  }

  draw_grains(pen, flaw.kind, grains, threat)
}

// The crack's front shines, and reddens as the strain builds.
fn draw_front(pen: CanvasRenderingContext2D, front: [Point], strain: F64) {
  color = "255 {(250.0 - 190.0 * strain).round()} {(235.0 - 200.0 * strain).round()}"
  pen.line_join = :round
  for width in [34.0, 22.0, 12.0] {
    stroke_line(pen, front, "rgb({color} / 0.13)", width * (0.6 + strain))
  }

  stroke_line(pen, front, "rgb({color})", 4.0)
}
