// The blade in the side view, and the pointers that show what it's doing to the crack.
import browser
import math { pi, tau }
import ../rules/bands { Bands }
import ../rules/colors { color_of }
import ../rules/course { advised_tilt, thickness_ahead, tip_height, warning_strain }
import ../rules/peel { Peel, Tilt }
import ../rules/sheet { Layers }
import ./easel { Point, fill_disc, fill_shape, glow, stroke_line }
import ./lens { Lens }

// These are in pixels at a scale of 1. The lead is how far the crack runs ahead of the blade, and
// the pivot is how far behind its point the blade rocks.
const lead = 26.0
const bevel = 60.0
const pivot = 130.0
const length = 340.0
const half_thickness = 6.0

const widest_rock = 0.09

// The angle is at its greatest in the middle of an upward or a downward beat.
fn rock_angle(peel: Peel) -> F64 {
  ((F64(peel.clock) / F64(peel.beat) - 0.5) * pi / 2.0).sin_full_range() * widest_rock
}

// The blade is straight and stiff, and rocks as a whole. It fades toward its handle, so that it
// doesn't hide the steps that the crack has taken.
pub fn draw_blade(pen: CanvasRenderingContext2D, lens: Lens, peel: Peel) {
  height = tip_height(peel.split) else return
  tip = lens.at(lens.tip, F64(height))
  gap = lens.lift(lens.tip - (lead + bevel) * lens.scale / lens.column_width)
  pen.save()
  pen.translate(tip.x - (lead + pivot) * lens.scale, tip.y - gap * 0.35)
  pen.rotate(-rock_angle(peel))
  pen.scale(lens.scale, lens.scale)
  tail = pivot - length
  for (side, color) in [(-half_thickness, "241 245 249"), (half_thickness, "152 164 179")] {
    steel = pen.create_linear_gradient(tail, 0, 0, 0)
    steel.add_color_stop(0, "rgb({color} / 0)")
    steel.add_color_stop(1, "rgb({color})")
    pen.fill_style = steel
    corners = [(tail, 0.0), (tail, side), (pivot - bevel, side), (pivot, 0.0)]
    fill_shape(pen, corners.map(((x, y)) => Point { x, y }))
  }

  pen.restore()
}

// A fork shows the three ways that a push can go, and an arrow shows which it would take now. On a
// banded pane, the way to take for the next column's band has that band's color.
pub fn draw_aim(pen: CanvasRenderingContext2D, lens: Lens, peel: Peel, wanted: Bands) {
  height = tip_height(peel.split) else return
  tip = lens.at(lens.tip, F64(height))
  draw_strays(pen, lens, peel, height)
  if not peel.is_pushing {
    for tilt in Tilt.all {
      stroke_line(pen, branch(lens, tip, tilt), "rgb(255 255 255 / 0.2)", 2.0)
    }

    if wanted.is_banded() and peel.has_begun() {
      prong = branch(lens, tip, advised_tilt(peel.split, wanted))
      stroke_line(pen, prong, color_of(wanted.at(peel.split.next_column())).css(), 7.0)
    }

    path = branch(lens, tip, peel.aim())
    stroke_line(pen, path, "white", 3.0)
    thickness = thickness_ahead(peel.split, tilt: peel.aim())
    draw_arrowhead(pen, path[2], 9.0 * lens.scale, color_of(thickness).css())
  }

  draw_strain(pen, lens, tip, peel.strain >= warning_strain)
}

fn branch(lens: Lens, tip: Point, tilt: Tilt) -> [Point; 3] {
  y = tip.y - F64(tilt.rise) * lens.layer_height
  [tip, Point { x: tip.x + 22.0 * lens.scale, y }, Point { x: tip.x + 42.0 * lens.scale, y }]
}

fn draw_arrowhead(pen: CanvasRenderingContext2D, at: Point, size: F64, color: Str) {
  pen.fill_style = color
  corners = [(0.0, -0.8), (1.5, 0.0), (0.0, 0.8)]
  fill_shape(pen, corners.map(((x, y)) => Point { x: at.x + x * size, y: at.y + y * size }))
  pen.line_width = 2
  pen.stroke()
}

// Parts of the crack that a flaw has thrown onto other layers show as short tails.
fn draw_strays(pen: CanvasRenderingContext2D, lens: Lens, peel: Peel, main_height: Layers) {
  for height in Set.of(peel.split.front.filter_map(front => front)) {
    if height == main_height { continue }
    tail = [lens.lifted(lens.tip - 2.5, F64(height)), lens.at(lens.tip, F64(height))]
    stroke_line(pen, tail, "rgb(255 255 255 / 0.75)", 1.5)
    fill_disc(pen, tail[1], 2.0, "white")
  }
}

// A ring round the crack's tip fills as the strain builds.
fn draw_strain(pen: CanvasRenderingContext2D, lens: Lens, tip: Point, is_high: Bool) {
  color = if is_high { "255 70 60" } else { "255 245 220" }
  glow(pen, tip, (16.0 + 44.0 * lens.strain) * lens.scale, color, 0.75)
  fill_disc(pen, tip, 3.5, "white")
  if lens.strain <= 0.0 { return }
  for (share, style, width) in [
    (1.0, "rgb(0 0 0 / 0.6)", 7.0),
    (lens.strain, "rgb({color})", 4.0),
  ] {
    pen.begin_path()
    pen.arc(tip.x, tip.y, 17.0 * lens.scale, -pi / 2.0, -pi / 2.0 + tau * share)
    pen.stroke_style = style
    pen.line_width = width
    pen.stroke()
  }
}
