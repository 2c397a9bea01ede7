import ../rules/sheet { columns }

// Each picture spans heights 33.5 to 55.375, as it does for 12 layers from a block of 50.
fn lens_of(width: F64, height: F64) -> Lens {
  Lens {
    width,
    height,
    left: width * 0.12,
    column_width: width * 0.85 / 120.0,
    layer_height: height / 21.875,
    top_height: 55.375,
    scale: (width / 900.0).clamp(0.6, 1.25),
    tip: 120.0,
    strain: 0.0,
    headroom: 20.0,
    freedom: 1.0,
  }
}

const sizes = [(906.0, 335.0), (778.0, 126.0), (368.0, 250.0)]

fn touches_guide(lens: Lens, box: Frame, guide: [Int]) -> Bool {
  for column, height in guide {
    (near, far) = (lens.at(F64(column), F64(height)), lens.at(F64(column + 1), F64(height)))
    is_across = near.x <= box.left + box.width and box.left <= far.x
    if is_across and box.top < near.y + 3.0 and near.y - 3.0 < box.bottom() { return true }
  }

  false
}

test "the labels of ten slips and two flaws in one column are clear of the guide, the crack and each other" {
  (width, height) = each(sizes)
  lens = lens_of(width, height)
  slips = List.filled_by(10, slip => Mark { column: 24 + slip * 10, cause: :slipped })
  floors = List.filled_by(columns, column => 38 + slips.count(mark => mark.column <= column))
  marks = slips
    + [Mark { column: 100, cause: :struck(:garnet) }, Mark { column: 100, cause: :struck(:bubble) }]
  guide = List.filled(columns, 38)
  boxes = place_labels(lens, marks, floors, guide).map(label => label.box)
  expect boxes.size == 12
  for i, box in boxes {
    expect not touches_guide(lens, box, guide) and not touches_guide(lens, box, floors)
    for other in boxes[..i].filter(other => other.is_in_line_with(box)) {
      expect other.bottom() <= box.top or box.bottom() <= other.top
    }
  }
}

type Height = Int where 38 <= it <= 49

test "however marks crowd, each label is in the picture and off the guide" (
  marks: List<Mark>,
  floor: Height,
  bands: [Height; 5],
) {
  guide = List.filled_by(columns, column => Int(bands[column / 24]))
  for (width, height) in sizes {
    lens = lens_of(width, height)
    for label in place_labels(lens, marks, List.filled(columns, floor), guide) {
      box = label.box
      expect not touches_guide(lens, box, guide)
      expect 0.0 <= box.top and box.bottom() <= height and box.left + box.width <= width + 0.01
    }
  }
}
