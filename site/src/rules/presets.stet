// The five lanterns that come with the game, from the gentlest to the hardest. Each is also a
// difficulty, for a design of the player's own.
import json { Json }
import ./bands { Bands }
import ./peel { Beat }
import ./sheet { Layers }

// `terraces` is how many steps a fresh block has in its surface, and `clear_layers` is how many lie
// between one flaw and the next above it, on average.
pub table Preset | title: Str | beat: Beat | terraces: Int | clear_layers: Int {
  ember          | "Ember"    | 70         | 0             | 12
  tide           | "Tide"     | 60         | 1             | 9
  orchard        | "Orchard"  | 52         | 2             | 8
  nocturne       | "Nocturne" | 45         | 3             | 6
  carnival       | "Carnival" | 38         | 3             | 5
}

Preset is Json

// The thickness that each pane calls for.
pub fn Preset.panes(self) -> List<Layers> {
  match self {
    :ember => [12, 5, 13, 11]
    :tide => [8, 9, 15, 10, 7]
    :orchard => [16, 11, 17, 12, 10, 6]
    :nocturne => [7, 14, 4, 13, 8, 15]
    :carnival => [13, 12, 11, 16, 9, 8, 14, 19]
  }
}

pub fn Preset.bands(self) -> List<Bands> { @panes().map(thickness => Bands.even(thickness)) }

pub fn Preset.next(self) -> Preset? { Preset.all.get(Int(self) + 1) }
