// The shape of the block and the leaf as the side view shows them, and the camera that frames them.
import ../rules/bands { Bands }
import ../rules/block { Flaw }
import ../rules/course { advise, main_lane, surface_height }
import ../rules/peel { Peel }
import ../rules/sheet { Column, Layers, area, columns, lanes }
import ../rules/split { Split }
import ../rules/threat { could_meet, threat_of }
import ./easel { mix }

// One column, as its main lane has it. Scars in the other lanes may stand as high as `ridge`.
pub data Slice { surface: Layers, ridge: Layers, leaf: Layers, floor: Int }

pub fn profile_of(split: Split) -> List<Slice> {
  List.filled_by(columns, column => slice_of(split, column))
}

fn slice_of(split: Split, column: Column) -> Slice {
  // The top, the leaf and the crack are drawn just as they are in some one lane.
  claim result.floor + result.leaf == result.surface and any lane in 0..lanes {
    result.surface == split.block.surface.at(column, lane)
      and result.leaf == split.leaf.at(column, lane)
  }

  lane = main_lane(split.block, column, split.heights_at(column))
  (surface, leaf) = (split.block.surface.at(column, lane), split.leaf.at(column, lane))
  ridge = split.block.surface.across(column).max() else surface
  Slice { surface, ridge, leaf, floor: surface - leaf }
}

// The guide lies each column's band under the surface, so it copies every step in both.
pub fn guide_of(profile: [Slice], wanted: Bands) -> List<Int> {
  List.filled_by(columns, column => profile[column].surface - wanted.at(column))
}

// The coach's warning names the next band, and the very step that the guide takes into it.
pub proof fn warnings_agree_with_the_guide(peel: Peel, wanted: Bands) {
  claim if advise(peel, wanted) returns :band_coming(band, change)
      and guide_of(profile_of(peel.split), wanted) returns guide {
    next = wanted.index_at(peel.split.next_column()) + 1
    start = next * wanted.length()
    band == wanted.layers[next] and change == guide[start - 1] - guide[start]
  }
}

// The heights, in layers, at the bottom and the top of the picture.
pub data Camera { bottom: F64, top: F64 }

// Whether all of a flaw is in the picture, with a layer to spare over and under it.
pub spec fn has_in_frame(camera: Camera, flaw: Flaw) -> Bool {
  camera.bottom <= F64(flaw.heights.first - 1) and F64(flaw.heights.last + 1) <= camera.top
}

// This keeps the surface, the crack and the guide in view, with room above for the leaf to rise.
pub fn framing(split: Split, wanted: Bands) -> Camera {
  // That's all of the crack, since a part that has been thrown can still meet another flaw.
  claim every lane in 0..lanes {
    if split.front[lane] is some(height) {
      result.bottom <= F64(height - 3) and F64(height + 3) <= result.top
    }
  }

  // It's the surface and the guide from end to end, whatever earlier leaves have done to them.
  claim every at, surface in split.block.surface.points {
    result.bottom <= F64(surface - wanted.at(at / lanes) - 3) and F64(surface + 3) <= result.top
  }

  (deepest, peak) = extent_of(split, wanted)
  heights = split.front.filter_map(height => height)
  lowest = min(deepest, heights.min() else deepest)
  top = max(surface_height(split.block, 0) + 1, max(peak, heights.max() else peak))
  prove every lane in 0..lanes {
    if split.front[lane] is some(height) { heights.has(height) and lowest <= height <= top }
  }

  bottom = F64(lowest - 3) - 0.5
  Camera { bottom, top: F64(top) + (F64(top) - bottom) * 0.25 }.widened(lowest - 3, top + 3)
}

// The lowest that the crack has been or that's a layer under the guide, and the surface's highest.
fn extent_of(split: Split, wanted: Bands) -> (Int, Int) {
  claim every at, surface in split.block.surface.points {
    result.0 < surface - wanted.at(at / lanes) and surface <= result.1
  }

  var deepest: Int = sheet.max_layers, peak = 0
  for at in 0..area {
    surface = split.block.surface.points[at]
    deepest = min(deepest, surface - max(wanted.at(at / lanes) + 1, split.leaf.points[at]))
    peak = max(peak, surface)
  }

  (deepest, peak)
}

// A flaw this few columns ahead can't wait for the camera to glide to it.
const notice_distance = 16

// Glides this share of the way to the framing.
pub fn Camera.follow(self, split: Split, wanted: Bands, share: F64) -> Camera {
  // However far the camera has fallen behind, the crack never comes to a flaw that's out of frame.
  claim every flaw in split.block.flaws {
    if could_meet(flaw, split, 16) { has_in_frame(result, flaw) }
  }

  var camera = @toward(framing(split, wanted), share)
  for flaw in split.block.flaws {
    if flaw.columns.first >= split.reached + notice_distance { continue }
    if threat_of(flaw, split) == :clear { continue }
    camera = camera.widened(flaw.heights.first - 1, flaw.heights.last + 1)
  }

  camera
}

fn Camera.toward(self, goal: Camera, share: F64) -> Camera {
  Camera { bottom: mix(@bottom, goal.bottom, share), top: mix(@top, goal.top, share) }
}

fn Camera.widened(self, lowest: Int, highest: Int) -> Camera {
  Camera {
    bottom: if @bottom <= F64(lowest) { @bottom } else { F64(lowest) },
    top: if @top >= F64(highest) { @top } else { F64(highest) },
  }
}
