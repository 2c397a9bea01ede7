// Draws the grains that a flaw is made of.
import browser
import math { tau }
import ../rules/block { FlawKind }
import ../rules/threat { Threat }
import ./easel { Point, fill_disc, fill_shape, glow }

table opacity_for(threat: Threat) -> F64 {
  :in_the_way => 1.0
  :near       => 0.65
  :clear      => 0.33
}

// `size` is how far the grain reaches from its center, across and down.
pub data Grain { center: Point, size: Point }

pub fn draw_grains(pen: CanvasRenderingContext2D, kind: FlawKind, grains: [Grain], threat: Threat) {
  if threat == :in_the_way {
    halo = if kind == :garnet { "255 60 80" } else { "150 220 255" }
    for grain in grains {
      glow(pen, grain.center, max(grain.size.x, grain.size.y) * 2.4, halo, 0.6)
    }
  }

  for grain in grains {
    pen.save()
    pen.global_alpha = opacity_for(threat)
    pen.translate(grain.center.x, grain.center.y)
    pen.scale(grain.size.x, grain.size.y)
    match kind {
      :garnet => draw_garnet(pen)
      :bubble => draw_bubble(pen)
    }

    pen.restore()
  }
}

const facet_colors: [Str; 6] = ["#8f1230", "#5e0a22", "#a81636", "#e8425a", "#ff7b86", "#c92342"]

fn draw_garnet(pen: CanvasRenderingContext2D) {
  for facet, color in facet_colors {
    pen.fill_style = color
    fill_shape(pen, [
      Point { x: 0.0, y: 0.0 },
      hexagon_corner(facet, 1.0),
      hexagon_corner(facet + 1, 1.0),
    ])
  }

  pen.fill_style = "#d62c4b"
  fill_shape(pen, List.filled_by(6, corner => hexagon_corner(corner, 0.52)))
}

fn hexagon_corner(corner: Int, radius: F64) -> Point {
  angle = F64(corner) * tau / 6.0
  Point { x: angle.cos() * radius, y: angle.sin() * radius * 1.15 }
}

fn draw_bubble(pen: CanvasRenderingContext2D) {
  fill_disc(pen, Point { x: 0.0, y: 0.0 }, 1.0, "#c9ecff")
  fill_disc(pen, Point { x: 0.02, y: 0.04 }, 0.84, "#24506e")
  fill_disc(pen, Point { x: -0.35, y: -0.35 }, 0.22, "white")
}
