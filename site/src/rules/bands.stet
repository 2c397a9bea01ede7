// What a pane wants: bands of equal length, in order from the blade's end. A pane of one color has
// just one.
import json { Json }
import ./sheet { Column, Layers, Sheet, columns }

pub const most_bands = 5
pub const thickest_band = 20
pub const steepest_step = 3

pub type Band = Layers where 1 <= it <= thickest_band

pub data Bands { layers: List<Band> } where 1 <= layers.size <= most_bands
Bands is Json

pub fn Bands.even(thickness: Band) -> Bands { Bands { layers: [thickness] } }

pub fn Bands.is_banded(self) -> Bool { @layers.size > 1 }

// How many columns each band has. Every allowed number of bands divides a sheet exactly.
pub fn Bands.length(self) -> Int { columns / @layers.size }

// Which band a column is in.
pub fn Bands.index_at(self, column: Column) -> Int {
  claim 0 <= result < @layers.size
  claim result * columns <= column * @layers.size < (result + 1) * columns

  column * @layers.size / columns
}

pub fn Bands.at(self, column: Column) -> Band {
  claim every band, thickness in @layers {
    length = columns / @layers.size
    if band * length <= column < (band + 1) * length { result == thickness }
  }

  @layers[@index_at(column)]
}

pub fn Bands.thickest(self) -> Band {
  claim @layers.has(result) and every band in @layers { band <= result }

  @layers.max() else panic("a pane has a band")
}

// Whether a band is too far from the one before it for a design to be saved.
pub fn Bands.is_steep_at(self, band: Int) -> Bool {
  1 <= band < @layers.size and (@layers[band] - @layers[band - 1]).abs() > steepest_step
}

pub fn Bands.is_gentle(self) -> Bool {
  claim result == every band in 1..@layers.size { -3 <= @layers[band] - @layers[band - 1] <= 3 }

  for band in 1..@layers.size {
    if @is_steep_at(band) { return false }
  }

  true
}

pub fn Bands.perfect_leaf(self) -> Sheet { Sheet.of((column, _) => @at(column)) }
