// What every drawing needs: a pen that measures in CSS pixels, and a few shapes.
import browser
import math { tau }

pub data Point { x: F64, y: F64 }
pub data Frame { left: F64, top: F64, width: F64, height: F64 }
pub data Easel { pen: CanvasRenderingContext2D, width: F64, height: F64 }

// Finer screens than this cost a lot to fill, and look no better.
const finest_pixel_ratio = 2.0

// Sizes a canvas to its place on the page, and wipes it. It's none for a canvas that has no room.
pub fn prepare(canvas: HTMLCanvasElement) -> Easel? {
  (width, height) = (F64(canvas.client_width), F64(canvas.client_height))
  if width < 1.0 or height < 1.0 { return none }
  ratio = min(window.device_pixel_ratio, finest_pixel_ratio)
  (across, down) = (whole(width * ratio), whole(height * ratio))
  if canvas.width != across or canvas.height != down {
    canvas.width = across
    canvas.height = down
  }

  pen = try canvas.get_context("2d")
  pen.set_transform(ratio, 0, 0, ratio, 0, 0)
  pen.clear_rect(0, 0, width, height)
  Easel { pen, width, height }
}

fn whole(pixels: F64) -> Int { pixels.round().to_int_clamped(1, 8192) }

// Both views of the block span the same part of their canvases, so one lines up over the other.
pub fn Easel.block_frame(self) -> Frame {
  Frame { left: @width * 0.12, top: @height * 0.09, width: @width * 0.85, height: @height * 0.82 }
}

pub fn Frame.place(self, unit: Point) -> Point {
  Point { x: @left + unit.x * @width, y: @top + unit.y * @height }
}

pub fn Frame.bottom(self) -> F64 { @top + @height }

// Whether one is over or under some part of the other.
pub fn Frame.is_in_line_with(self, other: Frame) -> Bool {
  @left < other.left + other.width and other.left < @left + @width
}

pub fn mix(from: F64, to: F64, share: F64) -> F64 { from + (to - from) * share }

// A number from 0 to 1 that looks random, and is always the same for the same pair.
pub fn scatter(a: Int, b: Int) -> F64 {
  ((F64(a) * 127.1 + F64(b) * 311.7).sin_full_range() * 43758.5453).floor_mod(1.0)
}

// Adds a line through the points to the pen's path.
pub fn add_line(pen: CanvasRenderingContext2D, points: [Point]) {
  for i, point in points {
    if i == 0 { pen.move_to(point.x, point.y) } else { pen.line_to(point.x, point.y) }
  }
}

pub fn fill_shape(pen: CanvasRenderingContext2D, corners: [Point]) {
  pen.begin_path()
  add_line(pen, corners)
  pen.close_path()
  pen.fill()
}

pub fn stroke_line(pen: CanvasRenderingContext2D, points: [Point], color: Str, width: F64) {
  pen.begin_path()
  add_line(pen, points)
  pen.stroke_style = color
  pen.line_width = width
  pen.stroke()
}

pub fn fill_disc(pen: CanvasRenderingContext2D, center: Point, radius: F64, color: Str) {
  pen.begin_path()
  pen.arc(center.x, center.y, radius, 0, tau)
  pen.fill_style = color
  pen.fill()
}

// A soft round light, in a color that's given as "red green blue".
pub fn glow(pen: CanvasRenderingContext2D, center: Point, radius: F64, color: Str, opacity: F64) {
  light = pen.create_radial_gradient(center.x, center.y, 0, center.x, center.y, radius)
  for (at, strength) in [(0.0, 1.0), (0.25, 0.55), (0.6, 0.15), (1.0, 0.0)] {
    light.add_color_stop(at, "rgb({color} / {(opacity * strength).to_fixed(3)})")
  }

  pen.fill_style = light
  pen.fill_rect(center.x - radius, center.y - radius, radius * 2.0, radius * 2.0)
}
