# Reviews

## 2027-01-09, of 2272f9c

I played the built page in Chromium with keys, mouse and touch. I tried held keys and double taps,
odd design names, four designs of eight five-band panes at ten window sizes, full storage, and saves
made by two older versions. Two windows then shared about 700 random steps, with reloads and changes
of design. After each I checked the mica's sums, the percentages, the other lanterns, and that a
verdict came back point for point. Those all held, and nothing panicked.

I found three small bugs. The first two need a tab that has fallen behind. I made one as the tests
do, by writing the other tab's save without telling this one. A tab that was frozen, or that came
back by the Back button, caught up by itself, so they should be rare.

### Bugs, worst first

1. **"Fresh block" in a tab that's behind can give up another lantern's leaf and block.**
   - Input: a tab shows Ember, with no leaf begun. It misses that another tab has gone to Tide and
     pushed for a second. In the first tab, hold Space, click "Fresh block" while it's held, and
     answer "Give up this leaf?" with "Give it up".
   - Right: Tide is left alone. README.md says that in a tab that's behind, a choice about the block
     only brings it up to date, and it called that proved. That's what happens without Space held.
   - Seen: the bench turns to Tide behind the question, which names no lantern. Tide goes to Block
     2, and its leaf and first block are gone for good. Ember's leaf, which the player meant to give
     up, is still under way.

2. **A first push in a tab that's behind ties the leaf to a pane that it wasn't begun for.**
   - Input: a tab shows Ember with magenta (13 layers) chosen. It misses that another tab has chosen
     honey (5 layers). In the first tab, hold Space for half a second and let go.
   - Right: the leaf stays magenta's, or the tab only catches up. README.md says that a first push
     always goes in at the depth that its pane wants.
   - Seen: the leaf is 13 layers thick, but the heading turns to "Pane 2 wants honey, 5 layers", and
     the coach says "Too thick". The panes are disabled, so magenta can't be chosen again until the
     leaf is finished or given up with its block.

3. **"Go on to Tide" leaves a leaf that's under way or waiting.**
   - Input: light Ember, go back to the bench, and push for half a second. The other lanterns' tabs
     are now disabled. Press "Look closer", and then "Go on to Tide". It's the same if "Take it
     back" has set that leaf aside and the lantern is still full.
   - Right: Ember keeps the bench. README.md says that a leaf that has been begun has to be finished
     or given up, and that the other lanterns wait for one that's set aside.
   - Seen: Tide takes the bench, and a second leaf can be begun there. Nothing is lost, and Ember's
     leaf is there on return.

### For the owner to decide

- **Ember's 12 stars need no timing at all.** From a new game, hold Space through five leaves and
  set each. They score 20, 100, 100, 93 and 93%, and the tab reads "Ember ★ 12/12". Each leaf slips
  just where the last one did, so it comes out even. The same play earns 7/15 in Tide and 12/24 in
  Carnival. It breaks no rule, but the first lantern never makes a player pause or steer.
- **A save that can't be read starts a new game without a word.** With the save cut short, the page
  showed the title screen and empty lanterns. The old text is kept under "workshop.unread", but the
  page doesn't say so.
- **Unsaved edits to a design go if another tab merely chooses one of its panes.** I renamed a
  design and added a pane. "Save" then said "Nothing was changed", and both edits were gone.
  README.md allows it.
- **A browser that's killed loses leaves,** as README.md warns. I killed it just after setting a
  second leaf, and only the first came back.
- **Going back to an older version of the page loses work,** as README.md warns. One choice in the
  version before "Take it back" dropped an offer and a waiting leaf, and one in the version before
  designs dropped the design.
- **A finale that's open in another tab goes stale,** as README.md says. It still read "12 of 12
  stars" after the last leaf was taken back.
- **"Your own" is mostly out of sight at 667x375 and 320x568** once every lantern has stars. The row
  of tabs has to be scrolled sideways to find it.

I didn't try the flaw that shows for only 70 ms, any other browser, or how the page sounds.

## 2027-01-09, second review, of 7b84f88

I looked where the first review didn't, and mostly in one tab. In the built page in Chromium, I
checked the coach's words against the block, double-tapped the verdict's and the dialogs' buttons at
six window sizes, and followed the focus. I also tried a hidden tab, blocked storage, high contrast,
the tones that play and muting them, and names with a NUL or half an emoji. Nothing panicked, and no
save was spoiled.

Two more checks ran on the rules alone. A player who steers as the coach says at each column met no
flaw in 59 leaves. One who never lets go met 748 flaws in 50 blocks. Five columns before they were
met, only three weren't yet due to be drawn from above, and those were in the side view's frame. So
I found no flaw that shows for only 70 ms.

I found two bugs. The first comes up in ordinary play.

### Bugs, worst first

1. **The coach's warning of a new band can say to steer where the crack should stay level.**
   - Input: in a new game, go to "Your own" and save the editor's first design, Aurora, as it is.
     Peel pane 1 along the dashed line, and set it. Push pane 2's leaf to between 19 and 29 columns.
   - Right: the coach says to stay level, or only names the color. The first leaf left a step in the
     block just where aqua begins, so a level crack gives aqua's 9 layers, and the dashed line is
     flat there.
   - Seen: "Next is aqua: 1 layer up. Stop at the step." Stopping at 30 columns and restarting
     upward gives 8 layers, which is cobalt, and the coach says "Too thin". Its advice is right once
     the crack rests at exactly 30 columns, but it has said "up" until then. Over Aurora's six
     leaves, 6 of its 16 last warnings before a band disagree with the dashed line, including all
     three for pane 4.

2. **Strain doesn't ease while the player is in another tab.**
   - Input: in a new game, hold Space for 1.5 s, let go, and at once go to another browser tab. Come
     back after 10 s, and straight away push on the level for 1.2 s.
   - Right: no slip, as after 10 s on the page or a reload. README.md says that leaving the page
     counts as a pause, and that the leaf is taken up again with no strain.
   - Seen: the strain was still 70%, and the crack slipped twice. The gauge does show it, and it
     eases within a second of coming back, so this is small.

### For the owner to decide

- **A double tap on "Go on to Tide" begins a leaf.** The second tap lands on the block or the push
  button, at all six sizes. The panes and the other lanterns are then locked until that leaf is
  finished, or given up with Tide's first block. It's the same for a double click on "Give it up" at
  1280x760, and a double tap on "Back to the bench" at 800x380 and 320x568.
- **Choosing a pane can move the focus to a button that throws something away.** With a flawless
  honey leaf loose, choose apricot. The focus jumps to "Peel another", so Enter or Space discards
  the leaf, though that can be taken back. With 9 layers left, choose lemon and press Space as if to
  push. That takes a fresh block unasked, and the old one, which would still do for honey, is gone.
- **A browser that can't save says so only once.** With storage blocked, I dismissed the notice,
  then saved a design and set a leaf, with no further warning. Until it's dismissed, the notice
  covers the editor's "Save" and "Cancel" at 1280x760.
- **High contrast (forced colors) blanks the chart and the strain gauge.** Banded panes that aren't
  chosen become empty buttons, with no color or name. The canvases keep their colors.
- **In a full workshop, each pause stalls a slow device.** With all nine lanterns filled, letting go
  took about 45 ms here, and 250 to 370 ms with the processor slowed six times. Carnival's blade
  holds each tilt for 380 ms.

I didn't try any other browser or a screen reader, and I counted the tones but didn't hear them.
