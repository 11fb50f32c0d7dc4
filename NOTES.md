# Notes

## Rules that must always hold
Rules 1 to 5 hold for every setup that I'm shown: the old calculator's, the new version's and that of
each bike of a team. Each is measured with spacers that follow the tilted tube, whatever the old
calculator believes.

1. I'm never told to fit a part that isn't in the truck, or more spacers of a size than it has. A team's
   bikes count together, and the list to take is exactly what they use.
2. I'm never told to stack more spacers than the frame allows, or to put a seat post in less or
   further than the frame or the post allows.
3. Each size of spacer is listed once, and those listed add up exactly to the height that's stated.
4. A setup that puts the hands or the saddle outside the rider's tolerance is never called a match, and
   the saddle's miss that I read is that of the depth and the slide that are printed above it.
5. Where the frame gives its steerer's length, I'm never told to fit a stem whose top is more than
   3.0 mm above the steerer's. Where it doesn't, I'm never shown a new setup's stem without being told
   how much steerer it needs.
6. The new version never leaves a bike without a match that the truck's parts can make within rules 1
   to 5. For a team's bike, that's a match that it could have together with the earlier matched bikes.
7. `--whole-mm` never changes a stem, a spacer or a post, and never takes a saddle out of its tolerance.
   If both versions chose the same whole seat (post, depth and slide), it never makes them differ.
8. `none fits` and `none in stock` are never said of a part that the bike only lacks because of the
   sharing.

## Other rules
### Measuring
- The hands are the centre of the handlebar clamp, so the spare bike has to carry the rider's own
  model of handlebar, and of saddle. The saddle is taken to be level.
- A tolerance is a straight-line distance. A miss that equals it is within it.
- A miss is printed rounded up to 0.1 mm, so one outside the tolerance never looks inside it. Its
  forward and upward parts are rounded to the nearest, and left out if that's 0.

### Choosing parts
- Every stem and spacer in the truck is taken to suit the fork's diameter.
- Any length of steerer may stand above the stem. Filling or cutting it is left to the mechanic, so no
  spacers are listed or set aside for it.
- A post's depth and the saddle's slide are chosen in steps of 0.1 mm, so rule 6 is about those steps,
  even with `--whole-mm`.
- Of equally near cockpits, the stem listed first wins, then unflipped, then the lower stack. Each
  height is made from the fewest spacers, however many that is. Two cockpits in one place always tie,
  and any others are compared to a picometre.
- Of posts whose misses print alike, the one clamped nearest the middle of the rails wins, even if
  it's at its very limit of depth. After that, the one listed first wins.
- If `--whole-mm` has to keep a saddle within its tolerance, each figure may go up, go down or stay in
  tenths. Of the settings within the limits and the tolerance, the one with the fewest figures in tenths
  wins, then the nearest to the target.

### The files
- A file is refused if it has an unknown field, a null, too many decimal places, a length over
  2,000 mm, a tube angle that isn't above 0 and at most 90, a stem angle beyond 90 either way, or
  insertion limits that are out of order or longer than their tube or post.
- Different parts may share a name. The report prints all that tells them apart.
- A size of spacer may be on several lines of the truck's file, and their counts add up.

### The report
- Spacers are listed thickest first. The versions differ in spacers if the number of some size does,
  even at one height.
- If stems are in stock but the steerer can't hold any, even with no spacers, the stem's cell reads
  `none fits`. With no stem in stock, it reads `none in stock`. A post's cell reads `none fits` either
  way. The cells that depend on a missing part are dashes.

### The old calculator
- legacy/bike_fit.py was written from the spec's words. Its one mistake of geometry is that spacers rise
  vertically. It knows nothing of steerers, and it settles its own ties.
- It gets a minute. If it fails, crashes, runs out of time or breaks a rule, its column is dashes, the
  report says why, and the new setup is still shown.
- Its setup is checked before it's rounded, so rounding never excuses a broken rule. If it breaks both
  the spacer limit and the steerer's, the spacer limit is the reason that's given.

### A team
- Lines of the truck that are alike but for their count add up, at the place of the first that's in
  stock. Parts with different names aren't alike.
- A matched bike's best setup is the one that would rank first for a single bike, ties included. It takes
  the fewest spacers that leave the later bikes their matches. Of equally few, any will do, so they may
  not be the ones that a run without `--team` lists.
