// A lantern of the player's own design. Its type has the limits, so nothing outside them is saved.
import json { Json }
import ./bands { Bands }

pub const most_designs = 4
pub const longest_name = 24
pub const fewest_panes = 4
pub const most_panes = 8

pub type Name = Text where 1 <= it.char_count() <= longest_name

// No two designs ever have the same serial number, even if the first has been deleted.
pub data Design { serial: u32, name: Name, panes: List<Bands> }
  where fewest_panes <= panes.size <= most_panes and panes.all(bands => bands.is_gentle())

Design is Json

// Why a design wasn't saved or deleted.
pub type Refusal = outside_limits | no_room | under_way | awaiting_verdict | behind | deleted
