// One lantern in the making: its panes, and the block that they're being peeled from.
import json { Json }
import ./bands { Bands }
import ./block { Block, reaches_under }
import ./course { surface_height }
import ./design { Design }
import ./grade { Grade, grade, share_matching }
import ./peel { Mark, Peel, Progress }
import ./presets { Preset }
import ./quarry { cut_block, cut_own_block }
import ./sheet { Sheet, area }
import ./split { Split, starts_level }

// What became of a leaf. One that was set is in its pane, so just the leaf that it replaced is
// here.
pub type Fate = set(replaced: Sheet?) | thrown_away(leaf: Sheet)
Fate is Json

// A verdict that can be taken back: the pane that was chosen, and the crack that freed the leaf.
pub data Choice { pane: Int, fate: Fate, finished: Progress? }
Choice is Json

// A leaf that's under way, and the pane that it was begun for.
pub data Begun { pane: Int, progress: Progress }
Begun is Json

// For a design of the player's `own`, `preset` is just its difficulty. `progress` is the leaf that
// the blade is in, as it was at the last pause. `loose` is one that has come off the block, and has
// yet to be set or thrown away, and `finished` is the crack that freed it, which older saves lack.
// `set_aside` is a leaf that the blade was in when a verdict was taken back, and waits for the new
// one.
pub type Job {
  pub readonly preset: Preset,
  pub readonly own: Design? = none,
  pub readonly block: Block,
  pub readonly blocks_used: u32 = 1,
  pub readonly panes: List<Sheet?>,
  pub readonly chosen: Int = 0,
  pub readonly progress: Progress? = none,
  pub readonly loose: Sheet? = none,
  pub readonly finished: Progress? = none,
  pub readonly last_choice: Choice? = none,
  pub readonly set_aside: Begun? = none,
}
  claim @panes.size == (@own?.panes.size else @preset.panes().size) and 0 <= @chosen < @panes.size
  claim if @progress is some(begun) { begun.split.block == @block and @loose is none }
  claim if @finished is some(ended) { @loose == ended.split.leaf }
  claim if @last_choice is some(choice) {
    @loose is none
      and 0 <= choice.pane < @panes.size
      and leaf_of(choice, @panes) is some(leaf)
      and if choice.finished is some(ended) { leaf == ended.split.leaf }
  }
  claim if @set_aside is some(begun) {
    @loose is not none and 0 <= begun.pane < @panes.size and begun.progress.split.block == @block
  }
  // A choice is remembered until the next leaf comes loose, or it's taken back.
  claim every method except [lift, take_back, redesign] {
    old @last_choice is none or (@last_choice == old @last_choice and @panes == old @panes)
  }
  // No verdict, and no taking one back, costs a leaf that's under way any mica, or its pane.
  claim every method except [keep_progress, lift, replace_block] {
    under_way(self) == under_way(old self)
  }

// Saves have always called the preset "design".
pub Job is Json { preset as "design" }

// The leaf that a choice was about.
fn leaf_of(choice: Choice, panes: [Sheet?]) -> Sheet? {
  match choice.fate {
    :set(_) => panes[choice.pane]
    :thrown_away(leaf) => leaf
  }
}

// A leaf is under way from its first push until it comes loose or is given up with its block,
// whether the blade is in it or it's set aside.
pub spec fn under_way(job: Job) -> Begun? {
  if job.progress is some(progress) { Begun { pane: job.chosen, progress } } else { job.set_aside }
}

// How many of a lantern's leaves are just like this one: in its panes, loose, or kept in case the
// last choice is taken back.
pub spec fn copies_of(leaf: Sheet, job: Job) -> Int {
  kept: Sheet? = match job.last_choice?.fate {
    some(:set(replaced)) => replaced
    some(:thrown_away(thrown)) => thrown
    none => none
  }

  job.panes.count(held => held == leaf)
    + (if job.loose == leaf { 1 } else { 0 })
    + (if kept == leaf { 1 } else { 0 })
}

pub fn Job.new(preset: Preset) -> Job {
  Job { preset, block: cut_block(preset, 1), panes: List.filled(preset.panes().size, none) }
}

pub fn Job.of_design(design: Design, difficulty: Preset) -> Job {
  block = cut_own_block(design, difficulty, 1)
  Job { preset: difficulty, own: design, block, panes: List.filled(design.panes.size, none) }
}

// Which lantern a job is for: one of the five, or the player's design with this serial number.
pub type Key = given(Preset) | own(u32)

pub fn Job.key(self) -> Key {
  if @own is some(design) { :own(design.serial) } else { :given(@preset) }
}

pub fn Job.title(self) -> Text {
  if @own is some(design) { design.name } else { @preset.title }
}

// What each pane wants.
pub fn Job.bands(self) -> List<Bands> {
  if @own is some(design) { design.panes } else { @preset.bands() }
}

pub fn Job.wanted(self) -> Bands { @bands()[@chosen] }

pub fn Job.is_block_spent(self) -> Bool {
  claim result == any band in @bands()[@chosen].layers { surface_height(@block, 0) < band }

  surface_height(@block, 0) < @wanted().thickest()
}

pub fn Job.is_complete(self) -> Bool { @panes.all(pane => pane is not none) }

// Such a leaf is still attached to the block, and keeps its lantern on the bench.
pub fn Job.has_leaf_under_way(self) -> Bool {
  claim result == (under_way(self) is not none)

  @progress is not none or @set_aside is not none
}

// A loose leaf doesn't keep the bench, but its design can't change until it has had its verdict.
pub fn Job.has_unsettled_leaf(self) -> Bool { @has_leaf_under_way() or @loose is not none }

// No grade is ever stored, so a pane's is always for its bands as they now stand.
pub fn Job.grade_of(self, pane: Int) -> Grade? {
  require 0 <= pane < @panes.size
  claim match @panes[pane] {
    some(leaf) =>
      result is some(earned) and earned.true_color == share_matching(leaf, @bands()[pane])
    none => result is none
  }

  @panes[pane].map(leaf => grade(leaf, @bands()[pane]))
}

pub fn Job.stars(self) -> Int {
  var stars = 0
  for pane in 0..@panes.size { stars += @grade_of(pane)?.stars() else 0 }
  stars
}

pub fn Job.start_peel(self) -> Peel {
  claim result.split.block == @block and match @progress {
    some(begun) => result.split == begun.split and result.marks == begun.marks
    none => starts_level(result.split, @bands()[@chosen].layers[0])
  }

  claim result.beat == @preset.beat and result.strain == 0 and not result.is_pushing

  if @progress is some(begun) { return Peel.resume(begun, @preset.beat) }
  Peel(@block, @wanted().at(0), @preset.beat)
}

// The leaf that the blade is in has to be finished for the pane that it was begun for. One that's
// set aside remembers its own pane, so any can be chosen for the loose leaf meanwhile.
pub fn Job.choose(edit self, pane: Int) {
  require 0 <= pane < @panes.size
  claim identical(
    self,
    if old @progress is none { Job { ..old self, chosen: pane } } else { old self },
  )

  if @progress is none { @chosen = pane }
}

// Whether a crack is in this block, and carries on from any that's saved. No other is kept or
// lifted, so the same layers can't be peeled twice, even from two tabs.
pub fn Job.accepts(self, split: Split) -> Bool {
  claim if result { split.block == @block and @loose is none }
  claim if split.block == @block and @loose is none and @progress is none { result }
  claim if @progress is some(begun) and begun.split == split { result }

  // Mica that has been freed never goes back into the block.
  claim if result and @progress is some(begun) {
    every at in 0..area { split.leaf.points[at] >= begun.split.leaf.points[at] }
  }

  if split.block != @block or @loose is not none { return false }
  begun = @progress else return true
  split.continues(begun.split)
}

pub fn Job.keep_progress(edit self, take progress: Progress) {
  spec is_kept = old @accepts(progress.split)
  claim identical(self, if is_kept { Job { ..old self, progress } } else { old self })

  if @accepts(progress.split) { @progress = progress }
}

// Takes a leaf off the block, and with that the last verdict is final.
pub fn Job.lift(edit self, split: Split, marks: [Mark] = []) {
  spec is_lifted = old @accepts(split)
  claim if is_lifted { @loose == split.leaf } else { identical(self, old self) }
  claim if is_lifted {
    @finished == Progress { split, marks } and @last_choice is none
  }

  claim if is_lifted {
    every at in 0..area {
      @block.surface.points[at] + split.leaf.points[at] == (old @block).surface.points[at]
    }
  }

  claim if is_lifted {
    @block.flaws == (old @block).flaws.filter(flaw => reaches_under(flaw, @block.surface))
  }

  claim identical(self, Job {
    ..old self,
    block: @block,
    progress: @progress,
    loose: @loose,
    finished: @finished,
    last_choice: @last_choice,
  })

  if not @accepts(split) { return }
  @progress = none
  @last_choice = none
  @block = split.remainder()
  @loose = split.leaf
  @finished = Progress { split, marks }
}

// Sets the loose leaf in the chosen pane, and moves on to the pane that most needs work, unless a
// leaf was set aside.
pub fn Job.set_leaf(edit self) {
  claim identical(self, Job {
    ..old self,
    panes: @panes,
    chosen: @chosen,
    progress: old (@set_aside?.progress else @progress),
    loose: none,
    finished: none,
    last_choice: @last_choice,
    set_aside: none,
  })

  claim every pane in 0..@panes.size {
    is_set = pane == old @chosen and old @loose is not none
    @panes[pane] == if is_set { old @loose } else { (old @panes)[pane] }
  }

  claim every leaf: Sheet { copies_of(leaf, self) == copies_of(leaf, old self) }

  @close_verdict(is_set: true)
}

// Sets the loose leaf or throws it away, remembers which, and goes back to any that was set aside.
fn Job.close_verdict(edit self, is_set: Bool) {
  leaf = @loose.take() else return
  pane = @chosen
  fate: Fate = if is_set { :set(replace(edit @panes[pane], leaf)) } else { :thrown_away(leaf) }
  @last_choice = Choice { pane, fate, finished: @finished.take() }
  if @set_aside.take() is some(begun) {
    @chosen = begun.pane
    @progress = begun.progress
  } else if is_set {
    @chosen = neediest_pane(@panes, @bands())
  }
}

fn neediest_pane(panes: [Sheet?], bands: [Bands]) -> Int {
  require panes.size > 0
  claim 0 <= result < panes.size

  var neediest = 0
  for pane in 1..panes.size {
    if true_color(panes[pane], bands[pane]) < true_color(panes[neediest], bands[neediest]) {
      neediest = pane
    }
  }

  neediest
}

// An empty pane counts as worse than any leaf.
fn true_color(held: Sheet?, wanted: Bands) -> Int {
  if held is some(leaf) { grade(leaf, wanted).true_color } else { -1 }
}

// The layers of a leaf that's thrown away don't go back into the block.
pub fn Job.discard_leaf(edit self) {
  claim identical(self, Job {
    ..old self,
    chosen: old (@set_aside?.pane else @chosen),
    progress: old (@set_aside?.progress else @progress),
    loose: none,
    finished: none,
    last_choice: @last_choice,
    set_aside: none,
  })

  claim every leaf: Sheet { copies_of(leaf, self) == copies_of(leaf, old self) }

  @close_verdict(is_set: false)
}

// Returns to the last verdict. The block stays as it is, and a leaf that's under way is set aside.
pub fn Job.take_back(edit self) {
  claim if old @last_choice is none { identical(self, old self) } else { @loose is not none }
  claim @last_choice is none and @block == old @block and @blocks_used == old @blocks_used
  claim @preset == old @preset and @own == old @own

  // No leaf is lost or doubled.
  claim every leaf: Sheet { copies_of(leaf, self) == copies_of(leaf, old self) }

  choice = @last_choice.take() else return
  if @progress.take() is some(progress) { @set_aside = Begun { pane: @chosen, progress } }
  @chosen = choice.pane
  @finished = choice.finished
  @loose = match choice.fate {
    :set(replaced) => replace(edit @panes[choice.pane], replaced)
    :thrown_away(leaf) => leaf
  }
}

pub fn Job.replace_block(edit self) {
  // It's the quarry's next block that comes, and not this one over again.
  claim @blocks_used == old @blocks_used + 1 and @block == @quarried(@blocks_used)
  claim identical(self, Job {
    ..old self,
    block: @block,
    blocks_used: @blocks_used,
    progress: none,
    set_aside: none,
  })

  @progress = none
  @set_aside = none
  @blocks_used += 1
  @block = @quarried(@blocks_used)
}

fn Job.quarried(self, number: Int) -> Block {
  if @own is some(design) {
    cut_own_block(design, @preset, number)
  } else {
    cut_block(@preset, number)
  }
}

// Whether the last choice is still on offer after a change of design, for the same pane wherever
// that now is. It's only lost with the pane that its leaf was set in.
pub spec fn keeps_the_offer(before: Job, after: Job, origins: [Int?]) -> Bool {
  was = before.last_choice else return after.last_choice is none
  has_its_pane = origins.has(was.pane)
  now = after.last_choice else return was.fate is :set(_) and not has_its_pane
  now.fate == was.fate
    and now.finished == was.finished
    and if has_its_pane {
      origins.get(now.pane) == some(some(was.pane))
    } else {
      was.fate is :thrown_away(_)
    }
}

// Changes the design. `origins` says which pane each one was before, or none if it's new.
pub fn Job.redesign(edit self, take design: Design, origins: [Int?]) {
  proved require not @has_unsettled_leaf() and origins.size == design.panes.size
  proved require every origin in origins {
    if origin is some(was) { 0 <= was < @panes.size }
  }

  // The block and the difficulty stay as they are, and each leaf stays whole in its own pane.
  claim identical(self, Job {
    ..old self,
    own: design,
    panes: @panes,
    chosen: @chosen,
    last_choice: @last_choice,
  })

  claim every pane, origin in origins {
    @panes[pane] == if origin is some(was) { (old @panes)[was] } else { none }
  }

  claim keeps_the_offer(old self, self, origins)

  still_chosen = origins.find(@chosen)
  last_choice = @last_choice.take()
  @panes = origins.map(origin => @panes[try origin])
  @own = design
  @chosen = still_chosen else neediest_pane(@panes, design.panes)

  // The last choice follows its pane. If that's removed, a leaf that was set there goes with it.
  choice = last_choice else return
  pane = origins.find(choice.pane)
  if pane is none and choice.fate is :set(_) { return }
  @last_choice = Choice { ..choice, pane: pane else @chosen }
}
