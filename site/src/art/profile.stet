// The shape of the block and the leaf as the side view shows them, and the camera that frames them.
import ../rules/course { surface_height, tip_height }
import ../rules/sheet { Column, Layers, columns, commonest }
import ../rules/split { Split }
import ./easel { mix }

// One column, as most of its lanes have it. Scars in the other lanes may stand as high as `ridge`.
pub data Slice { surface: Layers, ridge: Layers, leaf: Layers, floor: Int }

pub fn profile_of(split: Split) -> List<Slice> {
  List.filled_by(columns, column => slice_of(split, column))
}

fn slice_of(split: Split, column: Column) -> Slice {
  surface = surface_height(split.block, column)
  leaf = commonest(split.leaf.across(column).filter(thickness => thickness > 0)) else 0
  ridge = split.block.surface.across(column).max() else surface
  Slice { surface, ridge, leaf, floor: surface - leaf }
}

// The heights, in layers, at the bottom and the top of the picture.
pub data Camera { bottom: F64, top: F64 }

// This keeps the surface, the crack and the guide in view, with room above for the leaf to rise.
pub fn framing(split: Split, wanted: Layers) -> Camera {
  edge = surface_height(split.block, 0)
  surface = surface_height(split.block, min(split.reached, columns - 1))
  tip = tip_height(split) else surface
  bottom = F64(min(edge - wanted - 4, tip - 3)) - 0.5
  top = F64(max(edge + 1, surface))
  Camera { bottom, top: top + max((top - bottom) * 0.25, 3.0) }
}

pub fn Camera.toward(self, goal: Camera, share: F64) -> Camera {
  Camera { bottom: mix(@bottom, goal.bottom, share), top: mix(@top, goal.top, share) }
}
