// A design as it stands in the editor, where it may be outside the limits until it's saved.
import unicode
import ./bands { Band, Bands, most_bands }
import ./design { Design, Name, fewest_panes, longest_name, most_panes }
import ./job { Job }
import ./presets { Preset }
import ./sheet { Sheet }

// `origin` is which pane this was when the editor opened, or none for one that has been added.
pub data DraftPane { bands: Bands, origin: Int? = none }

// `seen` is the lantern as it was when the editor opened, or none for a new design.
pub type Draft {
  pub name: Text,
  pub difficulty: Preset,
  pub readonly seen: Job? = none,
  pub readonly panes: List<DraftPane>,
}
  // No pane of the lantern is in the draft twice, so no leaf can be.
  claim every at, pane in @panes {
    if pane.origin is some(origin) {
      0 <= origin < (@seen?.panes.size else 0)
        and every earlier in 0..at { @panes[earlier].origin != origin }
    }
  }
  // Only removing a pane parts it from its leaf.
  claim every method except [remove_pane] {
    @seen == old @seen
      and @panes.size >= old @panes.size
      and every at, pane in old @panes { @panes[at].origin == pane.origin }
  }

// Every band is a layer from the last, so that a first design is as kind as it's handsome.
const aurora: List<List<Band>> = [
  [11, 12, 13, 14],
  [10, 9, 8, 7],
  [16, 15, 14, 13],
  [4, 5, 6, 7],
  [9, 10, 11, 12],
  [13, 14, 15],
]

const added_bands = Bands { layers: [8, 9, 10] }

pub fn Draft.new() -> Draft {
  panes = aurora.map(layers => DraftPane { bands: Bands { layers } })
  Draft { name: "Aurora", difficulty: :ember, panes }
}

pub fn Draft.of(job: Job) -> Draft {
  claim result.seen == job and result.panes.size == job.panes.size
  claim every at, pane in result.panes { pane.origin == at and pane.bands == job.bands()[at] }

  wanted = job.bands()
  panes = List.filled_by(wanted.size, at => DraftPane { bands: wanted[at], origin: at })
  Draft { name: job.title(), difficulty: job.preset, seen: job, panes }
}

pub fn Draft.bands(self) -> List<Bands> { @panes.map(pane => pane.bands) }

pub fn Draft.origins(self) -> List<Int?> { @panes.map(pane => pane.origin) }

pub spec fn has_a_leaf(draft: Draft, pane: Int) -> Bool {
  draft.seen is some(job)
    and draft.panes.get(pane)?.origin is some(was)
    and job.panes.get(was) is some(some(_))
}

pub fn Draft.leaf_in(self, pane: Int) -> Sheet? {
  require 0 <= pane < @panes.size
  claim (result is not none) == has_a_leaf(self, pane)

  (try @seen).panes[try @panes[pane].origin]
}

// Whether this pane's leaf was set by the lantern's last choice, which would go with the pane.
pub fn Draft.holds_last_choice(self, pane: Int) -> Bool {
  choice = @seen?.last_choice else return false
  choice.fate is :set(_) and @panes[pane].origin == choice.pane
}

pub fn Draft.add_pane(edit self) {
  claim @seen == old @seen and @panes == old @panes + [DraftPane { bands: added_bands }]

  @panes.push(DraftPane { bands: added_bands })
}

pub fn Draft.remove_pane(edit self, pane: Int) {
  require 0 <= pane < @panes.size
  claim @seen == old @seen and @panes == (old @panes)[..pane] + (old @panes)[pane + 1..]

  @panes.remove(pane)
}

pub fn Draft.set_band(edit self, pane: Int, band: Int, thickness: Band) {
  var layers = copy @panes[pane].bands.layers
  layers[band] = thickness
  @set_bands(pane, layers)
}

// The new band is the same as the last, which can't put the pane outside its limits.
pub fn Draft.add_band(edit self, pane: Int) {
  layers = @panes[pane].bands.layers
  if layers.size < most_bands { @set_bands(pane, layers + [layers[layers.size - 1]]) }
}

pub fn Draft.remove_band(edit self, pane: Int) {
  layers = @panes[pane].bands.layers
  if layers.size > 1 { @set_bands(pane, layers[..layers.size - 1]) }
}

fn Draft.set_bands(edit self, pane: Int, take layers: List<Band>) {
  @panes[pane].bands = Bands { layers }
}

// A steep step is the one from the band before `band` to that one.
pub type Problem =
  | no_name
  | long_name(characters: Int)
  | pane_count(Int)
  | steep_step(pane: Int, band: Int)

pub fn Draft.problems(self) -> List<Problem> {
  var problems = List<Problem>()
  characters = unicode.trim(@name).char_count()
  if characters == 0 { problems.push(:no_name) }
  if characters > longest_name { problems.push(:long_name(characters)) }
  if not (fewest_panes <= @panes.size <= most_panes) { problems.push(:pane_count(@panes.size)) }
  for at, pane in @panes {
    for band in 1..pane.bands.layers.size {
      if pane.bands.is_steep_at(band) { problems.push(:steep_step(at, band)) }
    }
  }

  problems
}

// The design to save, unless the draft is outside the limits.
pub fn Draft.to_design(self, serial: u32) -> Design? {
  claim (result is not none)
    == (1 <= unicode.trim(@name).char_count() <= 24
      and 4 <= @panes.size <= 8
      and every pane in @panes { pane.bands.is_gentle() })
  claim if result is some(design) {
    design.serial == serial and design.name == unicode.trim(@name) and design.panes == @bands()
  }

  name = try Name.of(unicode.trim(@name))
  panes = @bands()
  is_fair = fewest_panes <= panes.size <= most_panes and panes.all(bands => bands.is_gentle())
  if is_fair { Design { serial, name, panes } } else { none }
}
