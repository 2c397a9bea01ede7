// A sheet of mica is a grid of points, each a whole number of layers thick. The blade travels along
// the columns, and the lanes lie side by side across its path.
import json { Json }

pub const columns = 120
pub const lanes = 24
pub const area = columns * lanes
pub const max_layers = 120

pub type Layers = Int where 0 <= it <= max_layers
pub type Column = Int where 0 <= it < columns
pub type Lane = Int where 0 <= it < lanes

// The points are listed a column at a time. A point with no layers is a gap in the sheet.
pub data Sheet { points: List<Layers> } where points.size == area
Sheet is Json

pub fn point(column: Column, lane: Lane) -> Int { column * lanes + lane }

pub fn Sheet.even(thickness: Layers) -> Sheet { Sheet { points: List.filled(area, thickness) } }

pub fn Sheet.of(thickness_at: fn(Column, Lane) -> Layers) -> Sheet {
  Sheet { points: List.filled_by(area, at => thickness_at(at / lanes, at % lanes)) }
}

pub fn Sheet.at(self, column: Column, lane: Lane) -> Layers { @points[point(column, lane)] }

pub fn Sheet.across(self, column: Column) -> [Layers] {
  @points[column * lanes..(column + 1) * lanes]
}

pub spec fn is_commonest(number: Layers, numbers: [Layers]) -> Bool {
  numbers.has(number) and every rival in numbers {
    numbers.count(other => other == rival) <= numbers.count(other => other == number)
  }
}

// The number that comes up most often, and the first of them if there's a tie.
pub fn commonest(numbers: [Layers]) -> Layers? {
  claim if result is some(number) { is_commonest(number, numbers) } else { numbers.is_empty() }

  var best: Layers? = none, best_count = 0
  for at, number in numbers {
    invariant match best {
      some(leader) => numbers.has(leader) and best_count == numbers.count(other => other == leader)
      none => at == 0 and best_count == 0
    }

    invariant every rival in numbers[..at] { numbers.count(other => other == rival) <= best_count }

    if best == number { continue }
    count = numbers.count(other => other == number)
    if count > best_count {
      best = number
      best_count = count
    }
  }

  best
}
