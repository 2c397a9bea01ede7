// The blade in the side view, and the pointers that show what it's doing to the crack.
import browser
import math { pi, tau }
import ../rules/bands { Bands }
import ../rules/colors { color_of }
import ../rules/course { advised_tilt, thickness_ahead, tip_height, warning_strain }
import ../rules/peel { Cause, Mark, Peel, Tilt }
import ../rules/sheet { Layers, columns }
import ./easel { Point, fill_disc, fill_shape, glow, mix, stroke_line }
import ./lens { Lens }
import ./profile { Slice }

// These are in pixels at a scale of 1. The lead is how far the crack runs ahead of the blade.
const lead = 26.0
const point_length = 74.0
const shank_width = 7.0

const widest_rock = 0.2

// The angle is at its greatest in the middle of an upward or a downward beat.
fn rock_angle(peel: Peel) -> F64 {
  ((F64(peel.clock) / F64(peel.beat) - 0.5) * pi / 2.0).sin_full_range() * widest_rock
}

// The shank is springy, and follows the gap under the leaf. Only its point rocks.
pub fn draw_blade(pen: CanvasRenderingContext2D, lens: Lens, peel: Peel, profile: [Slice]) {
  tip = tip_height(peel.split) else return
  heel_column = lens.tip - (lead + point_length) * lens.scale / lens.column_width
  heel = in_the_gap(lens, heel_column, F64(tip))
  var shank = [heel].list()
  for back in 1..=80 {
    column = heel_column - F64(back * 2)
    floor = floor_near(profile[..peel.split.reached], column) else F64(tip)
    shank.push(in_the_gap(lens, column, mix(F64(tip), floor, min(F64(back) / 8.0, 1.0))))
  }

  pen.line_join = :round
  stroke_line(pen, shank, "#77828f", shank_width * lens.scale)
  stroke_line(pen, shank, "#c3ccd6", 2.0 * lens.scale)
  pen.save()
  pen.translate(heel.x, heel.y)
  pen.rotate(0.08 - rock_angle(peel))
  pen.scale(lens.scale, lens.scale)
  for (side, color) in [(-8.0, "#f1f5f9"), (8.0, "#98a4b3")] {
    pen.fill_style = color
    corners = [(-4.0, 0.0), (-4.0, side * 0.45), (16.0, side), (point_length, 0.0)]
    fill_shape(pen, corners.map(((x, y)) => Point { x, y }))
  }

  pen.restore()
}

fn in_the_gap(lens: Lens, column: F64, floor: F64) -> Point {
  point = lens.at(column, floor)
  Point { x: point.x, y: point.y - lens.lift(column) * 0.45 }
}

// The average height of the crack round this column, so that the shank bends gently over steps.
fn floor_near(opened: [Slice], column: F64) -> F64? {
  if opened.is_empty() { return none }
  middle = column.to_int_clamped(-columns, columns)
  var total = 0
  for offset in 0..16 {
    total += opened[(middle + offset).clamp(0, opened.size - 1)].floor
  }

  F64(total) / 16.0
}

// A fork shows the three ways that a push can go, and an arrow shows which it would take now. On a
// banded pane, the way to take for the next column's band has that band's color.
pub fn draw_aim(pen: CanvasRenderingContext2D, lens: Lens, peel: Peel, wanted: Bands) {
  height = tip_height(peel.split) else return
  tip = lens.at(lens.tip, F64(height))
  draw_strays(pen, lens, peel, height)
  if not peel.is_pushing {
    for tilt in Tilt.all {
      stroke_line(pen, branch(lens, tip, tilt), "rgb(255 255 255 / 0.2)", 2.0)
    }

    if wanted.is_banded() and peel.has_begun() {
      prong = branch(lens, tip, advised_tilt(peel.split, wanted))
      stroke_line(pen, prong, color_of(wanted.at(peel.split.next_column())).css(), 7.0)
    }

    path = branch(lens, tip, peel.aim())
    stroke_line(pen, path, "white", 3.0)
    thickness = thickness_ahead(peel.split, tilt: peel.aim())
    draw_arrowhead(pen, path[2], 9.0 * lens.scale, color_of(thickness).css())
  }

  draw_strain(pen, lens, tip, peel.strain >= warning_strain)
}

fn branch(lens: Lens, tip: Point, tilt: Tilt) -> [Point; 3] {
  y = tip.y - F64(tilt.rise) * lens.layer_height
  [tip, Point { x: tip.x + 22.0 * lens.scale, y }, Point { x: tip.x + 42.0 * lens.scale, y }]
}

fn draw_arrowhead(pen: CanvasRenderingContext2D, at: Point, size: F64, color: Str) {
  pen.fill_style = color
  corners = [(0.0, -0.8), (1.5, 0.0), (0.0, 0.8)]
  fill_shape(pen, corners.map(((x, y)) => Point { x: at.x + x * size, y: at.y + y * size }))
  pen.line_width = 2
  pen.stroke()
}

// Parts of the crack that a flaw has thrown onto other layers show as short tails.
fn draw_strays(pen: CanvasRenderingContext2D, lens: Lens, peel: Peel, main_height: Layers) {
  for height in Set.of(peel.split.front.filter_map(front => front)) {
    if height == main_height { continue }
    tail = [lens.lifted(lens.tip - 2.5, F64(height)), lens.at(lens.tip, F64(height))]
    stroke_line(pen, tail, "rgb(255 255 255 / 0.75)", 1.5)
    fill_disc(pen, tail[1], 2.0, "white")
  }
}

// A ring round the crack's tip fills as the strain builds.
fn draw_strain(pen: CanvasRenderingContext2D, lens: Lens, tip: Point, is_high: Bool) {
  color = if is_high { "255 70 60" } else { "255 245 220" }
  glow(pen, tip, (16.0 + 44.0 * lens.strain) * lens.scale, color, 0.75)
  fill_disc(pen, tip, 3.5, "white")
  if lens.strain <= 0.0 { return }
  for (share, style, width) in [
    (1.0, "rgb(0 0 0 / 0.6)", 7.0),
    (lens.strain, "rgb({color})", 4.0),
  ] {
    pen.begin_path()
    pen.arc(tip.x, tip.y, 17.0 * lens.scale, -pi / 2.0, -pi / 2.0 + tau * share)
    pen.stroke_style = style
    pen.line_width = width
    pen.stroke()
  }
}

table label_for(cause: Cause) -> Str {
  :steered(:up)    => "↑"
  :steered(_)      => "↓"
  :slipped         => "slip"
  :struck(:garnet) => "garnets"
  :struck(:bubble) => "bubbles"
}

// Each change of layer is labeled with its cause.
pub fn draw_marks(pen: CanvasRenderingContext2D, lens: Lens, peel: Peel, profile: [Slice]) {
  pen.font = "600 {(13.0 * max(lens.scale, 0.8)).round()}px system-ui, sans-serif"
  pen.text_align = :center
  for i, mark in peel.marks {
    if is_labeled_already(mark, peel.marks[..i]) { continue }
    depth = if mark.cause is :struck(_) { 2.4 } else { 1.0 }

    // Bubbles are named a line lower than garnets, since both can be met in one column.
    line = if mark.cause == :struck(:bubble) { 2.0 } else { 1.0 }
    at = lens.at(F64(mark.column), F64(profile[mark.column].floor) - depth)
    pen.fill_style = if mark.cause is :steered(_) { "#f3e9d8" } else { "#ff9184" }
    pen.fill_text(label_for(mark.cause), at.x, at.y + 13.0 * line)
  }
}

// A flaw can be struck again within its own four columns, and one word has to do for both.
fn is_labeled_already(mark: Mark, earlier: [Mark]) -> Bool {
  mark.cause is :struck(_)
    and earlier.any(other => other.cause == mark.cause and mark.column - other.column < 4)
}
