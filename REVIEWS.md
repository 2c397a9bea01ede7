# Reviews

## 2027-01-09, of 2272f9c

I played the built page in Chromium with keys, mouse and touch. I tried held keys and double taps,
odd design names, four designs of eight five-band panes at ten window sizes, full storage, and saves
made by two older versions. Two windows then shared about 700 random steps, with reloads and changes
of design. After each I checked the mica's sums, the percentages, the other lanterns, and that a
verdict came back point for point. Those all held, and nothing panicked.

I found three small bugs. The first two need a tab that has fallen behind. I made one as the tests
do, by writing the other tab's save without telling this one. A tab that was frozen, or that came
back by the Back button, caught up by itself, so they should be rare.

### Bugs, worst first

1. **"Fresh block" in a tab that's behind can give up another lantern's leaf and block.**
   - Input: a tab shows Ember, with no leaf begun. It misses that another tab has gone to Tide and
     pushed for a second. In the first tab, hold Space, click "Fresh block" while it's held, and
     answer "Give up this leaf?" with "Give it up".
   - Right: Tide is left alone. README.md says that in a tab that's behind, a choice about the block
     only brings it up to date, and it called that proved. That's what happens without Space held.
   - Seen: the bench turns to Tide behind the question, which names no lantern. Tide goes to Block
     2, and its leaf and first block are gone for good. Ember's leaf, which the player meant to give
     up, is still under way.

2. **A first push in a tab that's behind ties the leaf to a pane that it wasn't begun for.**
   - Input: a tab shows Ember with magenta (13 layers) chosen. It misses that another tab has chosen
     honey (5 layers). In the first tab, hold Space for half a second and let go.
   - Right: the leaf stays magenta's, or the tab only catches up. README.md says that a first push
     always goes in at the depth that its pane wants.
   - Seen: the leaf is 13 layers thick, but the heading turns to "Pane 2 wants honey, 5 layers", and
     the coach says "Too thick". The panes are disabled, so magenta can't be chosen again until the
     leaf is finished or given up with its block.

3. **"Go on to Tide" leaves a leaf that's under way or waiting.**
   - Input: light Ember, go back to the bench, and push for half a second. The other lanterns' tabs
     are now disabled. Press "Look closer", and then "Go on to Tide". It's the same if "Take it
     back" has set that leaf aside and the lantern is still full.
   - Right: Ember keeps the bench. README.md says that a leaf that has been begun has to be finished
     or given up, and that the other lanterns wait for one that's set aside.
   - Seen: Tide takes the bench, and a second leaf can be begun there. Nothing is lost, and Ember's
     leaf is there on return.

### For the owner to decide

- **Ember's 12 stars need no timing at all.** From a new game, hold Space through five leaves and
  set each. They score 20, 100, 100, 93 and 93%, and the tab reads "Ember ★ 12/12". Each leaf slips
  just where the last one did, so it comes out even. The same play earns 7/15 in Tide and 12/24 in
  Carnival. It breaks no rule, but the first lantern never makes a player pause or steer.
- **A save that can't be read starts a new game without a word.** With the save cut short, the page
  showed the title screen and empty lanterns. The old text is kept under "workshop.unread", but the
  page doesn't say so.
- **Unsaved edits to a design go if another tab merely chooses one of its panes.** I renamed a
  design and added a pane. "Save" then said "Nothing was changed", and both edits were gone.
  README.md allows it.
- **A browser that's killed loses leaves,** as README.md warns. I killed it just after setting a
  second leaf, and only the first came back.
- **Going back to an older version of the page loses work,** as README.md warns. One choice in the
  version before "Take it back" dropped an offer and a waiting leaf, and one in the version before
  designs dropped the design.
- **A finale that's open in another tab goes stale,** as README.md says. It still read "12 of 12
  stars" after the last leaf was taken back.
- **"Your own" is mostly out of sight at 667x375 and 320x568** once every lantern has stars. The row
  of tabs has to be scrolled sideways to find it.

I didn't try the flaw that shows for only 70 ms, any other browser, or how the page sounds.
