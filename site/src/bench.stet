// The blade and its crack, and the clock and the hands that drive them.
import ./rules/job { Job }
import ./rules/peel { Peel, Progress, tick_ms }
import ./workshop

// A hidden tab gets no frames, so a longer gap between two counts as only this long.
const longest_frame_ms = 100.0

pub type Hand = key(Text) | pointer(Int)

pub var peel = workshop.job.start_peel()

// The blade is pushed for as long as any key or finger is holding it.
var hands: List<Hand> = []

pub live can_push =
  not workshop.is_bare and workshop.job.loose is none and not workshop.job.is_block_spent()

// The blade isn't in a leaf that's set aside, though that's still under way.
pub live is_blade_in = @peel.has_begun()
pub live is_over = @peel.split.is_over()

// The crack that freed the loose leaf, for the player to study while they decide on it.
pub live finished = workshop.job.finished.map(ended => Peel.resume(ended, workshop.job.preset.beat))

pub fn hold(hand: Hand) {
  if not @can_push { return }
  if not @hands.has(hand) { @hands.push(hand) }
  is_first_push = not @is_blade_in
  @peel.press()
  if is_first_push and workshop.begin_leaf(@peel.progress()) is none { start_over() }
}

fn start_over() {
  @hands = []
  @peel = workshop.job.start_peel()
}

pub fn is_held_by(hand: Hand) -> Bool { @hands.has(hand) }

pub fn let_go(hand: Hand) {
  @hands.retain(other => other != hand)
  if @hands.is_empty() { rest() }
}

pub fn let_go_of_everything() {
  @hands = []
  rest()
}

// A leaf is saved as it's begun and at each pause, and not as the crack runs, so that a save can't
// spoil a push.
fn rest() {
  if not @peel.is_pushing { return }
  @peel.release()
  workshop.keep_progress(@peel.progress())
}

fn crack_so_far() -> Progress? {
  if @is_blade_in { @peel.progress() } else { none }
}

// This doesn't rest the blade first, since that save would hide that the tab had fallen behind.
pub fn take_back() { workshop.take_back(crack_so_far()) }

// Lets go, and returns the lantern that the player is looking at, or none if the tab was behind.
pub fn put_down() -> Job? {
  @hands = []
  @peel.release()
  workshop.put_down(crack_so_far())
}

// A key that's let go in another window is never reported. This also saves a push as the tab
// closes.
task let_go_when_away {
  loop {
    await Window.wait_for(["blur", "visibilitychange", "pagehide"])
    let_go_of_everything()
  }
}

task set_up_the_next_leaf {
  restart on workshop.job

  // This tab's own saves change the job too, and mustn't reset the blade.
  is_saved = @is_blade_in and workshop.job.progress is not none
  if is_saved and workshop.job.accepts(@peel.split) { return }
  start_over()
}

task keep_time {
  run while @can_push

  var last_frame = await Window.next_frame(), owed_ms = 0.0
  loop {
    now = await Window.next_frame()
    owed_ms += min(now - last_frame, longest_frame_ms)
    last_frame = now
    while owed_ms >= F64(tick_ms) {
      owed_ms -= F64(tick_ms)
      @peel.tick()
    }
  }
}

// The pause gives the leaf time to rise free, and the player time to stop pushing.
task lift_the_leaf {
  run while @is_over

  workshop.keep_progress(@peel.progress())
  await sleep(900ms)
  workshop.lift(@peel.progress())
}
