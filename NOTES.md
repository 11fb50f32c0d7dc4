# Notes

## Open questions about the spec
- Is rule 14 about the whole seat, or each figure of it? I took it as the whole. If the versions choose
  different seats, each is rounded for its own limits and miss, so a depth or a slide that they shared
  could come apart. They've only been seen to choose different seats at seat angles of exactly 60 and 90.

## Rules that must always hold
1. I'm never told to fit a part that isn't in the truck, or more spacers of a size than it has.
2. I'm never told to stack more spacers than the frame allows, or to put a seat post in less or
   further than the frame or the post allows.
3. Each size of spacer is listed once, and those listed add up exactly to the height that's stated.
4. A setup that puts the hands or the saddle outside the rider's tolerance is never called a match.
5. Where the frame gives its steerer's length, I'm never told to fit a stem whose top is more than
   3.0 mm above the steerer's.
6. If the truck's parts can make a match that the steerer can hold, the new version finds one for a
   bike that has the truck to itself.
7. Both versions' setups are held to rules 1 to 5, and measured with spacers that follow the tilted
   tube, whatever the old calculator believes.
8. A team's bikes together never use more of a stem, a spacer size or a post than the truck has, and
   the list to take is exactly what they use.
9. A team's bike is never left without a match that it could have together with the earlier matched
   bikes.
10. Each bike on a team's sheet is held to rules 1 to 5.
11. The saddle's miss that I read is that of the depth and the slide that are printed above it.
12. I'm told to fit the same stem, spacers and post with `--whole-mm` as without it.
13. I'm never shown a new setup's stem unless the steerer was checked, or I'm told how much it needs.
14. `--whole-mm` never takes a saddle out of its tolerance, nor makes the versions differ where they
    agreed.
15. `none fits` and `none in stock` are never said of a part that the bike only lacks because of the
    sharing.

## Other rules
- The old calculator to compare with is legacy/bike_fit.py, which was written from the spec's words.
  Its one mistake of geometry is that spacers rise vertically.
- The hands are the centre of the handlebar clamp, so the spare bike has to carry the rider's own
  model of handlebar, and of saddle.
- A tolerance is a straight-line distance, one for the hands and one for the saddle. A miss that
  equals it is within it.
- Every stem and spacer in the truck is taken to suit the fork's diameter. Only seat posts are matched
  to the frame by diameter.
- Any length of steerer may stand above the stem. Filling or cutting it is left to the mechanic, so no
  spacers are listed or set aside for it.
- A post's depth and the saddle's slide are set in steps of 0.1 mm, so rules 6 and 9 are about those
  steps, even with `--whole-mm`.
- `--whole-mm` rounds the depth and the slide of every setup that's shown, once the parts are chosen.
  Each goes to the nearest whole millimetre. At .5, a depth goes deeper and a slide toward the middle
  of the rails. The miss, the verdict and the line of differences go by the settings that are printed.
- A depth or a slide that would round past a limit of the frame, the post or the rails is rounded the
  other way. A depth stays in tenths if that's past a limit too.
- If that rounding would take a saddle out of its tolerance, each figure may go up, go down or stay in
  tenths. Of the settings within the limits and the tolerance, the one with the fewest figures in tenths
  wins, then the nearest to the target. The report doesn't say why a figure has tenths.
- The old calculator's setup is checked before it's rounded, so rounding never excuses a broken rule.
- The saddle is taken to be level.
- A miss is printed rounded up to 0.1 mm, so one outside the tolerance never looks inside it. Its
  forward and upward parts are rounded to the nearest, and left out if that's 0.
- Of equally near cockpits, the stem listed first wins, then unflipped, then the lower stack. Each
  height is made from the fewest spacers, however many that is. Two cockpits in one place always tie,
  and any others are compared to a picometre. The old calculator settles its own ties.
- Of posts whose misses print alike, the one clamped nearest the middle of the rails wins, even if
  it's at its very limit of depth.
- Different parts may share a name. The report prints all that tells them apart.
- A size of spacer may be on several lines of the truck's file. Their counts add up. Both columns list
  sizes thickest first, and the versions differ in spacers if the number of some size does, even at one
  height.
- If stems are in stock but the steerer can't hold any, even with no spacers, the stem's cell reads
  `none fits`. With no stem in stock, it reads `none in stock`. The cells that depend on it are dashes.
- A file is refused if it has an unknown field, a null, too many decimal places, a length over
  2,000 mm, a tube angle that isn't above 0 and at most 90, a stem angle beyond 90 either way, or
  insertion limits that are out of order or longer than their tube or post.
- The old calculator gets a minute. If it fails, crashes, runs out of time or breaks a rule, its
  column is dashes, the report says why, and the new setup is still shown.
- The old calculator knows nothing of steerers. If its setup breaks both the spacer limit and the
  steerer's, the spacer limit is the reason that's given.
- For a team, lines of the truck that are alike but for their count add up, at the place of the first
  that's in stock. Parts with different names aren't alike.
- A team's matched bikes choose in order. Each takes the setup that the rules and ties above rank
  first, among those that leave all the later ones their matches, and the fewest spacers that do so.
  Of equally few, any will do, so they may not be the ones that a run without `--team` lists.
- A team's other bikes come last, in order. Each takes what the new geometry would choose from a truck
  holding only what's left.
