// The labels in the side view, which give the cause of each change of layer.
import browser
import ../rules/peel { Cause, Mark }
import ./easel { Frame }
import ./lens { Lens }
import ./profile { Slice }

// A label keeps this many pixels from the middle of the guide or the crack.
const clearance = 4.0

table label_for(cause: Cause) -> Str {
  :steered(:up)    => "↑"
  :steered(_)      => "↓"
  :slipped         => "slip"
  :struck(:garnet) => "garnets"
  :struck(:bubble) => "bubbles"
}

data Label { cause: Cause, box: Frame }

fn font_size(lens: Lens) -> F64 { (13.0 * max(lens.scale, 0.8)).round() }

pub fn draw_labels(
  pen: CanvasRenderingContext2D,
  lens: Lens,
  marks: [Mark],
  profile: [Slice],
  guide: [Int],
) {
  pen.font = "600 {font_size(lens)}px system-ui, sans-serif"
  pen.text_align = :center

  // A dark edge keeps a label legible where the blade passes behind it.
  pen.stroke_style = "#1b1620"
  pen.line_width = 3
  pen.line_join = :round
  for label in place_labels(lens, marks, profile.map(slice => slice.floor), guide) {
    pen.fill_style = if label.cause is :steered(_) { "#f3e9d8" } else { "#ff9184" }
    (x, y) = (label.box.left + label.box.width / 2.0, label.box.top + label.box.height * 0.8)
    pen.stroke_text(label_for(label.cause), x, y)
    pen.fill_text(label_for(label.cause), x, y)
  }
}

// Each label goes under the crack, as near to it as the guide and the earlier labels allow.
fn place_labels(lens: Lens, marks: [Mark], floors: [Int], guide: [Int]) -> List<Label> {
  var labels = List<Label>()
  for i, mark in marks {
    if is_labeled_already(mark, marks[..i]) { continue }
    width = font_size(lens) * 0.65 * F64(label_for(mark.cause).char_count())
    left = min(lens.at(F64(mark.column), 0.0).x - width / 2.0, lens.width - width)
    crack = strip_round(lens, floors, left, width)

    // The flaw itself is drawn just there, so its label stands lower.
    drop = if mark.cause is :struck(_) { 1.5 * lens.layer_height } else { 0.0 }
    ideal = Frame { left, top: crack.bottom() + drop, width, height: font_size(lens) }
    dashes = strip_round(lens, guide, left, width)
    neighbors = labels.map(label => label.box).filter(box => box.is_in_line_with(ideal))

    // In a crowd, it's better that labels overlap than that one is left out.
    box = find_room(ideal, neighbors + [dashes], lens.height)
      else find_room(ideal, [dashes], lens.height)
      else ideal
    labels.push(Label { cause: mark.cause, box })
  }

  labels
}

// A flaw can be struck again within its own four columns, and one word has to do for both.
fn is_labeled_already(mark: Mark, earlier: [Mark]) -> Bool {
  mark.cause is :struck(_)
    and earlier.any(other => other.cause == mark.cause and mark.column - other.column < 4)
}

// The room that a stepped line takes up, over this stretch of the picture.
fn strip_round(lens: Lens, heights: [Int], left: F64, width: F64) -> Frame {
  (first, last) = (lens.column_at(left - clearance), lens.column_at(left + width + clearance))
  ys = heights[first..last + 1].map(height => lens.at(0.0, F64(height)).y)
  var top = ys[0], bottom = ys[0]
  for y in ys { (top, bottom) = (min(top, y), max(bottom, y)) }
  Frame { left, top: top - clearance, width, height: bottom - top + 2.0 * clearance }
}

// Slides a box down past whatever is in its way, or else up, if it would go out of the picture.
fn find_room(box: Frame, obstacles: [Frame], picture_height: F64) -> Frame? {
  var top = box.top
  for obstacle in obstacles.sorted_by(other => other.top) {
    if obstacle.top < top + box.height { top = max(top, obstacle.bottom()) }
  }

  if top + box.height <= picture_height { return Frame { ..box, top } }
  top = min(box.top, picture_height - box.height)
  for obstacle in obstacles.sorted_by(other => -other.bottom()) {
    if obstacle.bottom() > top { top = min(top, obstacle.top - box.height) }
  }

  if top >= 0.0 { Frame { ..box, top } } else { none }
}
