// Reads colors back from the canvases. The places are the tests' own figures, and aren't taken from
// the drawing code.
import test_tabs { BrowserTab, css, wait }
import ../art/easel { Frame }
import ../art/grain { corner }
import ../rules/colors { color_of }
import ../rules/sheet { Column, Lane, Layers }

pub data Rgb { red: Int, green: Int, blue: Int }

// These are the colors of 10, 11, 12 and 13 layers, and of 5.
pub const mint = Rgb { red: 183, green: 255, blue: 143 }
pub const lemon = Rgb { red: 255, green: 233, blue: 0 }
pub const apricot = Rgb { red: 255, green: 149, blue: 89 }
pub const magenta = Rgb { red: 228, green: 39, blue: 204 }
pub const honey = Rgb { red: 234, green: 179, blue: 54 }

pub fn rgb_of(thickness: Layers) -> Rgb {
  color = color_of(thickness)
  Rgb { red: color.red, green: color.green, blue: color.blue }
}

pub const plan_view = ".plan canvas"
pub const side_view = ".section canvas"

// A place on a canvas, as shares of its width and its height, and then some pixels to the right.
pub data Spot { across: F64, down: F64, pixels_right: F64 = 0.0 }

// These go from step `from` up to step `to`, where `out_of` steps would cross the whole canvas.
pub fn line_down(across: F64, from: Int, to: Int, out_of: Int) -> List<Spot> {
  List.filled_by(to - from, at => Spot { across, down: F64(from + at) / F64(out_of) })
}

pub fn line_across(down: F64, from: Int, to: Int, out_of: Int) -> List<Spot> {
  List.filled_by(to - from, at => Spot { across: F64(from + at) / F64(out_of), down })
}

pub fn colors_at(tab: BrowserTab, canvas: Str, spots: [Spot]) -> List<Rgb> {
  size = tab.bounding_box(css(canvas))
  var colors = List<Rgb>()
  for spot in spots {
    x = size.width * spot.across + spot.pixels_right
    color = tab.color_at(css(canvas), x, size.height * spot.down)
    colors.push(Rgb { red: color.r, green: color.g, blue: color.b })
  }

  colors
}

// The colors on a line of a lantern, once it has had time to be drawn.
pub fn lantern_colors(tab: BrowserTab, line: [Spot], canvas: Str = "canvas.lantern") -> List<Rgb> {
  wait(300ms)
  colors_at(tab, canvas, line)
}

// Both views put the block here, in shares of their width.
const block_left = 0.12
const block_length = 0.85

// How far across either view a column of the block begins.
pub fn across_to(column: F64) -> F64 { block_left + block_length * column / 120.0 }

// The color halfway across the view from above, in this column of the block.
pub fn leaf_color(tab: BrowserTab, column: Int) -> Rgb {
  colors_at(tab, plan_view, [Spot { across: across_to(F64(column) + 0.5), down: 0.5 }])[0]
}

// The colors from above, in the middle of each of these points of the bent grid.
pub fn plan_colors(tab: BrowserTab, points: [(Column, Lane)]) -> List<Rgb> {
  frame = Frame { left: block_left, top: 0.09, width: block_length, height: 0.82 }
  middles = points.map(((column, lane)) => {
    (near, far) = (corner(frame, column, lane), corner(frame, column + 1, lane + 1))
    Spot { across: (near.x + far.x) / 2.0, down: (near.y + far.y) / 2.0 }
  })

  colors_at(tab, plan_view, middles)
}

// The color from the side, at a height in a flat block of 50 layers with apricot chosen. The view
// then spans heights 33.5 to 55.375.
pub fn side_color(tab: BrowserTab, column: F64, height: F64) -> Rgb {
  spot = Spot { across: across_to(column), down: (55.375 - height) / 21.875 }
  colors_at(tab, side_view, [spot])[0]
}

// A push that's never let go first slips at column 24. Its label is the only thing from the side
// that's this pale a red.
pub const slip_label = Rgb { red: 255, green: 145, blue: 132 }

// The colors on a line down the side view near that slip, from `from` to 95 percent of the way.
pub fn colors_by_the_first_slip(tab: BrowserTab, pixels_right: F64, from: Int) -> List<Rgb> {
  line = line_down(across_to(24.0), from, 95, out_of: 100)
  colors_at(tab, side_view, line.map(spot => Spot { ..spot, pixels_right }))
}
