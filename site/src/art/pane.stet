// Pictures of one pane, which are painted once and then stretched into place on every frame.
import browser
import ../rules/bands { Bands }
import ../rules/colors { Color, color_of }
import ../rules/sheet { Sheet, area, columns }
import ./easel { Frame, Point, add_line, fill_shape, stroke_line }
import ./grain { outline, outline_between }
import ./leaf { paint_leaf, trace_steps }

// A pane lies on its side in these pictures, with its foot at the left.
pub const length = 720.0
pub const breadth = 300.0
const opening = Frame { left: 30.0, top: 26.0, width: 660.0, height: 248.0 }

const iron = "#1b1310"
const brass = "#c9974a"

// `light` is what the pane casts on the table, and `tint` is the average of its colors.
pub data PaneArt { face: HTMLCanvasElement, light: HTMLCanvasElement?, tint: Color? }

pub fn paint_pane(leaf: Sheet?, wanted: Bands) -> PaneArt {
  pen = blank_picture(length, breadth)
  draw_plate(pen)
  match leaf {
    some(sheet) => draw_glazing(pen, sheet)
    none => draw_vacancy(pen, wanted)
  }

  PaneArt {
    face: pen.canvas,
    light: leaf.map(sheet => paint_light(sheet)),
    tint: leaf.map(sheet => tint_of(sheet)),
  }
}

pub fn blank_picture(width: F64, height: F64) -> CanvasRenderingContext2D {
  canvas = document.create_element("canvas")
  canvas.width = width
  canvas.height = height
  canvas.get_context("2d") else panic("a new canvas has a 2D context")
}

// An iron plate, with an opening in the shape of a whole leaf.
fn draw_plate(pen: CanvasRenderingContext2D) {
  pen.begin_path()
  pen.rect(0, 0, length, breadth)
  add_line(pen, outline(opening))
  pen.fill_style = iron
  pen.fill(fill_rule: :evenodd)
}

// Each band is outlined and not filled, since the leaves on the far side show through an empty
// pane.
fn draw_vacancy(pen: CanvasRenderingContext2D, wanted: Bands) {
  pen.set_line_dash([18.0, 12.0])
  for band, thickness in wanted.layers {
    (start, end) = (band * wanted.length(), (band + 1) * wanted.length())

    // Neighbors stand back from the line between them, so that both colors show there.
    edge = outline_between(
      opening,
      if start == 0 { start } else { start + 1 },
      if end == columns { end } else { end - 1 },
    )

    stroke_line(pen, edge, color_of(thickness).css(opacity: 0.85), 6.0)
  }
}

// The light that spills onto the plate goes on first, so that it can't change the leaf's colors.
fn draw_glazing(pen: CanvasRenderingContext2D, leaf: Sheet) {
  pen.save()
  pen.shadow_color = tint_of(leaf).css()
  pen.shadow_blur = 44
  pen.fill_style = color_of(0).css()
  fill_shape(pen, outline(opening))
  pen.restore()
  paint_leaf(pen, opening, leaf)
  trace_steps(pen, opening, leaf, "rgb(255 255 255 / 0.5)")
  draw_veins(pen, iron, 7.0)
  draw_veins(pen, brass, 1.5)
  stroke_line(pen, outline(opening), iron, 9.0)
  stroke_line(pen, outline(opening), brass, 3.0)
}

// The wires that hold a leaf in place are bent like the veins of a tree's leaf.
fn draw_veins(pen: CanvasRenderingContext2D, color: Str, width: F64) {
  pen.begin_path()
  add_line(pen, [0.0, 1.0].map(x => opening.place(Point { x, y: 0.5 })))
  for root in [0.03, 0.22, 0.41, 0.6] {
    for side in [0.01, 0.99] {
      start = opening.place(Point { x: root, y: 0.5 })
      bend = opening.place(Point { x: root + 0.07, y: 0.5 + (side - 0.5) * 0.7 })
      end = opening.place(Point { x: root + 0.27, y: side })
      pen.move_to(start.x, start.y)
      pen.quadratic_curve_to(bend.x, bend.y, end.x, end.y)
    }
  }

  pen.stroke_style = color
  pen.line_width = width
  pen.stroke()
}

// Not every browser can blur a canvas, so this adds up faint copies that are a little apart.
fn paint_light(leaf: Sheet) -> HTMLCanvasElement {
  sharp = blank_picture(length, breadth)
  paint_leaf(sharp, opening, leaf)
  sharp.global_composite_operation = :destination_out
  draw_veins(sharp, "black", 12.0)

  pen = blank_picture(length / 2.0, breadth / 2.0)
  pen.global_composite_operation = :lighter
  pen.global_alpha = 1.0 / 16.0
  for step in 0..16 {
    (dx, dy) = (F64(step % 4) * 2.0 - 3.0, F64(step / 4) * 2.0 - 3.0)
    pen.draw_image(sharp.canvas, dx, dy, length / 2.0, breadth / 2.0)
  }

  fade = pen.create_linear_gradient(0, 0, length / 2.0, 0)
  fade.add_color_stop(0, "black")
  fade.add_color_stop(1, "rgb(0 0 0 / 0.12)")
  pen.global_alpha = 1
  pen.global_composite_operation = :destination_in
  pen.fill_style = fade
  pen.fill_rect(0, 0, length, breadth)
  pen.canvas
}

fn tint_of(leaf: Sheet) -> Color {
  Color {
    red: u8(leaf.points.sum(thickness => Int(color_of(thickness).red)) / area),
    green: u8(leaf.points.sum(thickness => Int(color_of(thickness).green)) / area),
    blue: u8(leaf.points.sum(thickness => Int(color_of(thickness).blue)) / area),
  }
}
