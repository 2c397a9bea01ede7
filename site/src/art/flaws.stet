// Draws the grains that a flaw is made of.
import browser
import math { tau }
import ../rules/block { Flaw, FlawKind }
import ../rules/peel { Peel, Tilt }
import ./easel { Point, fill_disc, fill_shape, glow }

// How much a flaw matters: the crack is headed for it, is one push from that, or is clear of it.
pub table Threat | opacity: F64 {
  in_the_way     | 1.0
  near           | 0.6
  clear          | 0.24
}

pub fn threat_of(flaw: Flaw, peel: Peel) -> Threat {
  if flaw.columns.last < peel.split.reached { return :clear }
  var threat = Threat.clear
  for lane, front in peel.split.front {
    height = front else continue
    if not flaw.lanes.has(lane) { continue }
    if flaw.heights.has(height) { return :in_the_way }
    if Tilt.all.any(tilt => flaw.heights.has(height + tilt.rise)) { threat = :near }
  }

  threat
}

// `size` is how far the grain reaches from its center, across and down.
pub fn draw_grain(
  pen: CanvasRenderingContext2D,
  kind: FlawKind,
  center: Point,
  size: Point,
  threat: Threat,
) {
  pen.save()
  pen.global_alpha = threat.opacity
  if threat == :in_the_way {
    halo = if kind == :garnet { "255 60 80" } else { "150 220 255" }
    glow(pen, center, max(size.x, size.y) * 2.4, halo, 0.6)
  }

  pen.translate(center.x, center.y)
  pen.scale(size.x, size.y)
  match kind {
    :garnet => draw_garnet(pen)
    :bubble => draw_bubble(pen)
  }

  pen.restore()
}

const facet_colors: [Str; 6] = ["#8f1230", "#5e0a22", "#a81636", "#e8425a", "#ff7b86", "#c92342"]

fn draw_garnet(pen: CanvasRenderingContext2D) {
  for facet, color in facet_colors {
    pen.fill_style = color
    fill_shape(pen, [
      Point { x: 0.0, y: 0.0 },
      hexagon_corner(facet, 1.0),
      hexagon_corner(facet + 1, 1.0),
    ])
  }

  pen.fill_style = "#d62c4b"
  fill_shape(pen, List.filled_by(6, corner => hexagon_corner(corner, 0.52)))
}

fn hexagon_corner(corner: Int, radius: F64) -> Point {
  angle = F64(corner) * tau / 6.0
  Point { x: angle.cos() * radius, y: angle.sin() * radius * 1.15 }
}

fn draw_bubble(pen: CanvasRenderingContext2D) {
  fill_disc(pen, Point { x: 0.0, y: 0.0 }, 1.0, "#c9ecff")
  fill_disc(pen, Point { x: 0.02, y: 0.04 }, 0.84, "#24506e")
  fill_disc(pen, Point { x: -0.35, y: -0.35 }, 0.22, "white")
}
