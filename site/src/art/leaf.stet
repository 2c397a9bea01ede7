// Draws a sheet from above.
import browser
import ../rules/colors { color_of }
import ../rules/sheet { Column, Lane, Layers, Sheet, columns, lanes }
import ./easel { Frame, add_line }
import ./grain { corner }

// A stretch of one lane that's all of one thickness. It stops short of column `end`.
data Run { lane: Lane, start: Int, end: Int }

// Paints a leaf as it looks between the polarizers, where nothing but thickness sets its color.
pub fn paint_leaf(pen: CanvasRenderingContext2D, frame: Frame, leaf: Sheet) {
  paint_by_thickness(pen, frame, leaf, thickness => some(color_of(thickness).css()))
}

// All of one thickness is filled at once, so that no seams show between its lanes.
pub fn paint_by_thickness(
  pen: CanvasRenderingContext2D,
  frame: Frame,
  sheet: Sheet,
  color_for: fn(Layers) -> Text?,
) {
  for thickness, runs in runs_by_thickness(sheet) {
    if thickness == 0 { continue }
    color = color_for(thickness) else continue
    pen.begin_path()
    for run in runs { add_run(pen, frame, run) }
    pen.fill_style = color
    pen.fill()
  }
}

spec fn covers(run: Run, column: Column, lane: Lane) -> Bool {
  run.lane == lane and run.start <= column < run.end
}

// Whether every run lies within the sheet, and is listed under the thickness of all its points.
spec fn are_true_to(sheet: Sheet, runs: Map<Layers, List<Run>>) -> Bool {
  every thickness, listed in runs {
    every run in listed {
      0 <= run.start < run.end <= columns
        and every column in run.start..run.end { sheet.at(column, run.lane) == thickness }
    }
  }
}

spec fn is_listed(sheet: Sheet, runs: Map<Layers, List<Run>>, column: Column, lane: Lane) -> Bool {
  runs.get(sheet.at(column, lane)) is some(listed)
    and any run in listed { covers(run, column, lane) }
}

fn runs_by_thickness(sheet: Sheet) -> Map<Layers, List<Run>> {
  // Each point is painted with the others of its thickness, and never with those of another.
  claim are_true_to(sheet, result)
  claim every lane in 0..lanes {
    every column in 0..columns { is_listed(sheet, result, column, lane) }
  }

  var runs = Map<Layers, List<Run>>()
  for lane in 0..lanes {
    var start = 0
    for end in 1..columns + 1 {
      invariant every done in 0..lane {
        every column in 0..columns { is_listed(sheet, runs, column, done) }
      }

      invariant 0 <= start < end and (start == columns) == (end > columns)
      invariant every column in 0..start { is_listed(sheet, runs, column, lane) }
      invariant every column in start..min(end, columns) {
        sheet.at(column, lane) == sheet.at(start, lane)
      }

      thickness = sheet.at(start, lane)
      if end < columns and sheet.at(end, lane) == thickness { continue }
      runs.get_or_insert(thickness, []).push(Run { lane, start, end })
      start = end
    }
  }

  runs
}

fn add_run(pen: CanvasRenderingContext2D, frame: Frame, run: Run) {
  count = run.end - run.start + 1
  near_side = List.filled_by(count, step => corner(frame, run.start + step, run.lane))
  far_side = List.filled_by(count, step => corner(frame, run.end - step, run.lane + 1))
  add_line(pen, near_side + far_side)
}

// Draws a hairline wherever a sheet steps from one thickness to another.
pub fn trace_steps(pen: CanvasRenderingContext2D, frame: Frame, sheet: Sheet, color: Str) {
  pen.begin_path()
  for column in 0..columns {
    for lane in 0..lanes {
      thickness = sheet.at(column, lane)
      if column > 0 and sheet.at(column - 1, lane) != thickness {
        add_line(pen, [corner(frame, column, lane), corner(frame, column, lane + 1)])
      }

      if lane > 0 and sheet.at(column, lane - 1) != thickness {
        add_line(pen, [corner(frame, column, lane), corner(frame, column + 1, lane)])
      }
    }
  }

  pen.stroke_style = color
  pen.line_width = 1
  pen.stroke()
}
