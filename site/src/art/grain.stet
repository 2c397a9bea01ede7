// Where a sheet's points are drawn. The grid is bent a little, so that steps look like cleavage.
import ../rules/sheet { columns, lanes }
import ./easel { Frame, Point, mix, scatter }

const corners: List<Point> =
  List.filled_by((columns + 1) * (lanes + 1), at => bend(at / (lanes + 1), at % (lanes + 1)))

// The corner at which this column and this lane begin. Either may be one past the last.
pub fn corner(frame: Frame, column: Int, lane: Int) -> Point {
  frame.place(corners[column * (lanes + 1) + lane])
}

// A line across the whole sheet, which may be part of the way through a column.
pub fn line_across(frame: Frame, position: F64) -> List<Point> {
  column = position.floor().to_int_clamped(0, columns - 1)
  List.filled_by(lanes + 1, lane => {
    (near, far) = (corner(frame, column, lane), corner(frame, column + 1, lane))
    share = position - F64(column)
    Point { x: mix(near.x, far.x, share), y: mix(near.y, far.y, share) }
  })
}

pub fn outline(frame: Frame) -> List<Point> { outline_between(frame, 0, columns) }

// The edge of the part of a sheet that begins at one column and stops short of another.
pub fn outline_between(frame: Frame, start: Int, end: Int) -> List<Point> {
  List.filled_by(end - start, step => corner(frame, start + step, 0))
    + line_across(frame, F64(end))
    + List.filled_by(end - start, back => corner(frame, end - 1 - back, lanes))
    + line_across(frame, F64(start)).reversed()
}

fn bend(column: Int, lane: Int) -> Point {
  (along, across) = (F64(column), F64(lane))
  off_center = across / F64(lanes) * 2.0 - 1.0

  // A crack lags at the sides of a block, and wanders as it goes.
  lag = 1.6 * off_center * off_center
  wander = 1.7 * ridges(along / 13.0, across / 4.0) + 0.5 * ridges(along / 5.0 + 40.0, across)
  drift = 0.9 * ridges(along / 22.0 + 80.0, across / 7.0) + 0.3 * ridges(along / 6.0, across + 40.0)
  breadth = breadth_at(along / F64(columns))
  y = 0.5 + ((across + drift * 0.7) / F64(lanes) - 0.5) * breadth
  Point { x: (along + (wander - lag) * breadth * breadth) / F64(columns), y }
}

// A crystal of mica has its corners cut off, so it narrows over this share of its length.
const taper = 0.1

fn breadth_at(share: F64) -> F64 { mix(0.4, 1.0, min(min(share, 1.0 - share) / taper, 1.0)) }

// Noise from -1 to 1 that runs straight between its peaks, as the edge of a crystal does.
fn ridges(x: F64, y: F64) -> F64 {
  (left, top) = (x.floor().to_int_clamped(0, 999), y.floor().to_int_clamped(0, 999))
  upper = mix(scatter(left, top), scatter(left + 1, top), x - F64(left))
  lower = mix(scatter(left, top + 1), scatter(left + 1, top + 1), x - F64(left))
  mix(upper, lower, y - F64(top)) * 2.0 - 1.0
}
