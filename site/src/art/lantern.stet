// The lantern, standing on a table in the dark. Each pane throws a petal of light round it.
import browser
import math { pi, tau }
import ./easel { Easel, Point, fill_disc, fill_shape, glow, mix, scatter, stroke_line }
import ./pane { PaneArt }

// Lengths are in units of the lantern's radius, and heights are above the table.
const foot = 0.2
const eaves = 2.65
const crown = 3.4

// How far we look down on the table: a circle on it is this much as tall as it's wide.
const tilt = 0.3

// `turn` is the angle by which the first pane has turned from facing us.
data Stand { origin: Point, unit: F64, sides: Int, turn: F64 }

// The point at this distance from the lantern's axis and this height. `side` counts panes round it.
fn Stand.at(self, side: F64, radius: F64, height: F64) -> Point {
  angle = @angle(side)
  Point {
    x: @origin.x + angle.sin_full_range() * radius * @unit,
    y: @origin.y + (angle.cos_full_range() * radius * tilt - height) * @unit,
  }
}

fn Stand.angle(self, side: F64) -> F64 { @turn + side * tau / F64(@sides) }

// This is 1 for a side that faces us, and -1 for one that faces away.
fn Stand.facing(self, side: Int) -> F64 { @angle(F64(side)).cos_full_range() }

// A lantern with few sides is narrower, so that its panes keep their shape.
fn Stand.radius(self) -> F64 { min(0.64 / (pi / F64(@sides)).sin(), 1.15) }

pub fn draw_lantern(easel: Easel, panes: [PaneArt], turn: F64, seconds: F64) {
  pen = easel.pen
  pen.image_smoothing_quality = :medium
  pen.line_join = :round
  unit = min(easel.width / 3.3, easel.height / 5.7)
  origin = Point { x: easel.width / 2.0, y: easel.height / 2.0 + unit * 1.3 }
  stand = Stand { origin, unit, sides: panes.size, turn }
  flicker = 1.0 + 0.05 * (seconds * 7.0).sin_full_range() + 0.04 * (seconds * 12.3).sin_full_range()
  draw_cast_light(pen, stand, panes, flicker)
  draw_motes(pen, stand, seconds)

  back_to_front = List.filled_by(panes.size, side => side).sorted_by(side => stand.facing(side))
  draw_tier(pen, stand, back_to_front, (1.16, 0.0), (1.0, foot))
  pen.fill_style = "#2b1c10"
  fill_shape(
    pen,
    List.filled_by(panes.size, side => stand.at(F64(side) + 0.5, stand.radius(), foot)),
  )
  for side in back_to_front.filter(side => stand.facing(side) < 0.0) {
    draw_side(pen, stand, side, panes[side])
  }

  draw_candle(pen, stand, flicker)
  for side in back_to_front.filter(side => stand.facing(side) >= 0.0) {
    draw_side(pen, stand, side, panes[side])
  }

  draw_roof(pen, stand, back_to_front)
}

// All of the light goes on before the panes do, so none of it changes the color of a leaf.
fn draw_cast_light(pen: CanvasRenderingContext2D, stand: Stand, panes: [PaneArt], flicker: F64) {
  pen.save()
  pen.global_composite_operation = :lighter
  glow(pen, stand.at(0.0, 0.0, 1.2), stand.unit * 3.0, "255 170 90", 0.16 * flicker)
  glow(pen, stand.at(0.0, 0.0, 1.25), stand.unit * 0.9, "255 190 100", 0.6 * flicker)
  for side, art in panes {
    tint = art.tint else continue
    glow(pen, stand.at(F64(side), 1.1, 1.5), stand.unit * 2.3, tint.channels(), 0.2 * flicker)
  }

  pen.global_alpha = 0.78 * flicker
  for side, art in panes {
    light = art.light else continue
    (left, right) = (F64(side) - 0.5, F64(side) + 0.5)
    corner = stand.at(left, stand.radius() * 1.3, 0.0)
    reach = stand.at(F64(side), 3.0, 0.0)
    far = Point { x: corner.x + reach.x - stand.origin.x, y: corner.y + reach.y - stand.origin.y }
    stretch(pen, light, corner, far, stand.at(right, stand.radius() * 1.3, 0.0))
  }

  pen.restore()
}

// Draws a picture with its top left, top right and bottom left corners at these points.
fn stretch(
  pen: CanvasRenderingContext2D,
  picture: HTMLCanvasElement,
  from: Point,
  along: Point,
  down: Point,
) {
  pen.save()
  pen.transform(
    along.x - from.x,
    along.y - from.y,
    down.x - from.x,
    down.y - from.y,
    from.x,
    from.y,
  )
  pen.draw_image(picture, 0, 0, 1, 1)
  pen.restore()
}

// Flakes of mica drift up through the light, and glint as they turn.
fn draw_motes(pen: CanvasRenderingContext2D, stand: Stand, seconds: F64) {
  for mote in 0..36 {
    age = (seconds * (0.015 + 0.03 * scatter(mote, 7)) + scatter(mote, 8)).floor_mod(1.0)
    at = stand.at(F64(mote) * 0.37, 1.3 + 2.0 * scatter(mote, 9), age * 4.2)
    glint = (age * pi).sin() * (0.45 + 0.35 * (seconds * 2.0 + F64(mote)).sin_full_range())
    fill_disc(pen, at, stand.unit * 0.013, "rgb(255 230 190 / {glint.to_fixed(2)})")
  }
}

fn draw_side(pen: CanvasRenderingContext2D, stand: Stand, side: Int, art: PaneArt) {
  (left, right, radius) = (F64(side) - 0.5, F64(side) + 0.5, stand.radius())
  corner = stand.at(left, radius, foot)
  stretch(pen, art.face, corner, stand.at(left, radius, eaves), stand.at(right, radius, foot))
  for edge in [left, right] {
    post = [stand.at(edge, radius, foot), stand.at(edge, radius, eaves)]
    stroke_line(pen, post, "#3a2817", stand.unit * 0.06)
    stroke_line(pen, post, "#b98a45", stand.unit * 0.016)
  }
}

fn draw_candle(pen: CanvasRenderingContext2D, stand: Stand, flicker: F64) {
  (wick, unit) = (stand.at(0.0, 0.0, 1.05), stand.unit)
  stroke_line(pen, [stand.at(0.0, 0.0, foot), wick], "#e9cf9f", unit * 0.24)
  for (size, color) in [(1.0, "#ffb347"), (0.62, "#fff6d8")] {
    (width, height) = (unit * 0.19 * size, unit * 0.48 * size * flicker)
    pen.begin_path()
    pen.move_to(wick.x, wick.y)
    pen.quadratic_curve_to(wick.x - width, wick.y - height * 0.2, wick.x, wick.y - height)
    pen.quadratic_curve_to(wick.x + width, wick.y - height * 0.2, wick.x, wick.y)
    pen.fill_style = color
    pen.fill()
  }
}

fn draw_roof(pen: CanvasRenderingContext2D, stand: Stand, back_to_front: [Int]) {
  draw_tier(pen, stand, back_to_front, (1.18, eaves - 0.02), (1.18, eaves + 0.06))
  draw_tier(pen, stand, back_to_front, (1.18, eaves + 0.06), (0.55, eaves + 0.38))
  draw_vents(pen, stand)
  draw_tier(pen, stand, back_to_front, (0.55, eaves + 0.38), (0.0, crown + 0.1))
  ring = stand.at(0.0, 0.0, crown + 0.32)
  pen.begin_path()
  pen.arc(ring.x, ring.y, stand.unit * 0.22, 0, tau)
  pen.stroke_style = "#b98a45"
  pen.line_width = stand.unit * 0.045
  pen.stroke()
  fill_disc(pen, stand.at(0.0, 0.0, crown + 0.06), stand.unit * 0.08, "#d9aa5c")
}

// The roof is pierced with small holes, through which the flame shows.
fn draw_vents(pen: CanvasRenderingContext2D, stand: Stand) {
  for side in 0..stand.sides {
    if stand.facing(side) < -0.2 { continue }
    for (across, up) in [
      (0.2, 0.25), (0.35, 0.5), (0.5, 0.75), (0.5, 0.25), (0.65, 0.5), (0.8, 0.25),
    ] {
      (radius, height) = (mix(1.18, 0.55, up) * stand.radius(), eaves + mix(0.06, 0.38, up))
      left = stand.at(F64(side) - 0.5, radius, height)
      right = stand.at(F64(side) + 0.5, radius, height)
      hole = Point { x: mix(left.x, right.x, across), y: mix(left.y, right.y, across) }
      opacity = min((stand.facing(side) + 0.2) * 2.0, 1.0)
      fill_disc(pen, hole, stand.unit * 0.055, "rgb(255 170 70 / {(opacity * 0.2).to_fixed(2)})")
      fill_disc(pen, hole, stand.unit * 0.024, "rgb(255 226 160 / {opacity.to_fixed(2)})")
    }
  }
}

// A band of metal all round the lantern. Each rim is a share of the lantern's radius, and a height.
fn draw_tier(
  pen: CanvasRenderingContext2D,
  stand: Stand,
  back_to_front: [Int],
  lower: (F64, F64),
  upper: (F64, F64),
) {
  for side in back_to_front {
    rims = [(-0.5, lower), (0.5, lower), (0.5, upper), (-0.5, upper)]
    shine = max((stand.angle(F64(side)) + 0.6).cos_full_range(), 0.0)
    pen.fill_style = "hsl(30 38% {mix(8.0, 23.0, shine).round()}%)"
    fill_shape(
      pen,
      rims.map(((edge, rim)) => stand.at(F64(side) + edge, rim.0 * stand.radius(), rim.1)),
    )
    pen.stroke_style = "#8f6a34"
    pen.line_width = stand.unit * 0.014
    pen.stroke()
  }
}
