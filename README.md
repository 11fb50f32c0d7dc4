# Same Position on Another Bike

Tells a mechanic which stem, spacers and seat post from the team truck put a rider's hands and saddle
in their usual places on a spare frame. It also runs the older Python calculator
(legacy/bike_fit.py), which treats spacers as rising vertically, and prints how far each version's
setup would really be from the targets. With `--team`, it shares one truck among several bikes.
With `--whole-mm`, it gives the saddle's setting in whole millimetres.

## Running it
Building needs Python 3.11 or later and a C compiler. Keep the folder main.foreign beside the program.

    stet build
    tmp/main examples/rider.json examples/frame.json examples/truck.json

```text
Marta Oyen on Spare 54
Lengths are in mm. The tolerance is 3.0 at the hands and 2.0 at the saddle.

                   Old calculator              New geometry
Stem               Track 110 (110.0 at -17°)   Track 120 (120.0 at -17°)
Stem clamp         40.0 high, one way up       40.0 high, one way up
Spacers            30.0 = 2 x 10.0 + 2 x 5.0   30.0 = 2 x 10.0 + 2 x 5.0
Seat post          Setback 350                 Setback 350
Post size          27.2 x 350.0, 25.0 setback  27.2 x 350.0, 25.0 setback
Post's own limits  100.0 to 280.0 deep         100.0 to 280.0 deep
Post depth         150.0 in, 200.0 showing     150.0 in, 200.0 showing
Saddle on rails    9.0 back                    9.0 back
Hands miss by      10.5 (10.4 back, 0.7 low)   0.8 (0.4 back, 0.6 low)
Saddle misses by   0.1                         0.1
Verdict            no match                    MATCH

The versions differ in: stem.
The old calculator, with upright spacers, expects its hands to miss by 1.6.
The steerer wasn't checked. The new setup needs at least 75.0 of it.
```

| Exit code | Meaning |
|-|-|
| 0 | The new setup is a match. |
| 1 | It isn't. The nearest that the truck allows is shown, rounded if you gave `--whole-mm`. |
| 2 | An argument or a file is wrong, Python couldn't start, or the report couldn't be written. |
| 3 | The new setup is a match, but the old calculator failed or its setup broke a rule. |

## A team's bikes from one truck

    tmp/main --team RIDER FRAME [RIDER FRAME ...] TRUCK

Give one to eight bikes, most important first. Each pair is a bike of its own, even if a file is
repeated. The old calculator isn't run.

1. Going down the list, a bike is to be a match if it can be one together with all the earlier bikes
   that are, however their parts have to be swapped about.
2. Those bikes choose in order. Each takes its best setup that leaves the later ones their matches.
3. The other bikes come last, in order, and each takes the nearest setup from what's left.

The sheet has the rows above for each bike, and says if one would be a match with the truck to
itself, and then if its steerer wasn't checked. It ends with what to take, and the tally. test/sheets has
some whole ones.

A stem or a post reads `none left` if the bike gets none, but would get one with the truck to itself.
Otherwise an empty cell reads as it would with the truck to itself.

```text
Take from the truck:
1 x stem Track 110 (110.0 at -17°), 40.0 high, one way up
1 x stem Track 120 (120.0 at -17°), 40.0 high, one way up
1 x spacer 10.0
1 x spacer 5.0
1 x spacer 2.5
2 x post Setback 350, 27.2 x 350.0, 25.0 setback, 100.0 to 280.0 deep

Matches: 2 of 2.
```

| Exit code | Meaning |
|-|-|
| 0 | Every bike is a match. |
| 1 | Some bike isn't. |
| 2 | An argument or a file is wrong, Python couldn't start, or the sheet couldn't be written. |

Eight bikes usually take under a tenth of a second, from 40 kinds of stem, 6 sizes of spacer and 12
kinds of post. With that many sizes, thin shims included, no team that was tried took over a second or
two. The search never gives up on a match, so **one kind of truck can still be slow:** it has some 15
to 20 sizes of spacer, a few of each and none to spare, for riders whose hands have to be within about
0.3. About one in a thousand teams drawn with such trucks took over two seconds, and the slowest 26.

## The saddle in whole millimetres

    tmp/main --whole-mm RIDER FRAME TRUCK
    tmp/main --whole-mm --team RIDER FRAME [RIDER FRAME ...] TRUCK

The parts are chosen as they are without the option. Then the post's depth and the saddle's slide are
each rounded to the nearest whole millimetre, in both columns and for every bike of a team. At .5, a
depth goes deeper and a slide goes toward the middle of the rails, so 162.5 in and 4.5 forward become
163.0 in and 4.0 forward. The saddle's miss, the verdict and the line of differences go by the
settings that are printed. Spacers aren't rounded.

Two things come before the nearest millimetre:
- **The limits.** A figure that would round past a limit of the frame, the post or the rails is rounded
  the other way. A depth stays in tenths if its limits hold no whole millimetre.
- **The saddle's tolerance.** If rounding would take a saddle out of its tolerance, a figure is rounded
  the other way, or at worst stays in tenths. That goes for both columns and every bike of a team,
  whatever the hands do.

So **if a figure still has tenths, don't round it yourself.** That would break a limit or take the
saddle out of its tolerance.

## The three files
Start from those in examples/. Lengths are millimetres to one decimal place, and angles are degrees
to two. Every field is required but `can_flip` and `steerer_length`.

- **Rider.** `hands` is the centre of the handlebar clamp, and `saddle` is the top of the saddle above
  the middle of its rails. Each has an `x` ahead of the bottom bracket (negative behind it), a `y`
  above it, and a `tolerance`. `saddle_above_rails` is the saddle's own height, and `rail_travel` is
  how far it slides each way.
- **Frame.** `reach`, `stack` and the two angles are as on a geometry chart. `headset_cover` is the
  cover's height, and `max_spacer_height` is what may go between it and the stem. `seat_tube` runs
  from the bottom bracket to the top of the collar. A post has to have the `post_diameter`, and be
  between `min_insertion` and `max_insertion` deep. `steerer_length` is how much steerer stands out
  of the top of the head tube, measured along it. The cover, the spacers and the stem's clamp together
  may be at most 3.0 more than that, which is the usual gap under the top cap. **If it's left out, the
  mechanic has to measure the steerer,** since a MATCH may then stand higher than the fork can hold.
  Wherever the new version then shows a stem, match or not, the last line says how much it needs: the
  cover, the spacers and the clamp, less 3.0, and never below 0.0.
- **Truck.** Each of its `stems`, `spacers` and `posts` has a `count` in stock. A stem's `angle` is
  from square to the steerer, negative for down, and `clamp_height` is how much steerer it covers.
  It's tried upside down only if it says `can_flip`. A post's `length` runs from its foot to the
  rails, its `setback` is square to it, and it has insertion limits of its own.

## What's proved
The proofs are about the setups that the program works out. Reading the files, the trigonometry that
places the hands and the saddle, and printing are only tested. Nor do the proofs say how long a run
takes, or that it never stops with an internal error (a panic).

For one bike:
- The new version uses only a stem, spacers and a post that are in stock.
- It keeps within the frame's spacer limit, the frame's and the post's insertion limits, and the saddle's
  rails. Where the frame gives its steerer's length, the stem's top is at most 3.0 above the steerer's.
- Where it doesn't, a steerer of up to 2,000 holds the setup exactly when it's at least as long as the
  length that's worked out.
- Its spacers add up exactly to its stated height.
- If any setup that obeys those rules is a match, the new version finds a match. That covers every stem,
  either way up if it can flip, every handful of spacers, and every post, depth and slide in steps of 0.1 mm.
- Match or not, no such setup puts the hands nearer. Nor does any put the saddle nearer, going by misses
  rounded up to 0.1 mm. `--whole-mm` may then move the saddle further off.
- In both columns, the list of spacers has each size once, thickest first, and is exactly the setup's.
- The verdict is MATCH exactly when the hands and the saddle are both within tolerance.
- Once there's a report, the exit code is 1 exactly when the truck can't make a match. It's 0 exactly
  when the new setup is a match and the old calculator's is shown too.

For a team:
- The list to take has exactly as many of each stem, spacer size and post as the bikes use.
- A bike's verdict is MATCH exactly when its hands and its saddle are within its own rider's tolerances.
  The exit code is 0 if every bike is a match, and else 1.
- A bike that's left without a match (step 3) gets the nearest setup from what's left, within the same
  limits as a single bike. It's said to be a match with the truck to itself exactly when it would be.
  If it gets no stem or no post, that's put down to the sharing unless none in the whole truck fits.
  Only the choosing and those tests are proved. That they're given the right parts to choose from, and
  that their answers reach the sheet, is only tested.

Which of a team's bikes get a match, and with which parts (steps 1 and 2), is only tested.

With `--whole-mm`:
- Rounding changes no stem, spacer or post, in either column or on any bike, nor the list to take.
- A rounded setup still keeps within the insertion limits and the rails.
- A saddle that's within its tolerance stays within it, in both columns and on each bike of a team. So
  none loses a match.
- If both versions chose the same post, depth and slide, they're rounded alike.
- Rounding gives the nearest whole depth and slide that the limits allow, with .5 going as above, unless
  that would take the saddle out of its tolerance. Which setting it gives then is only tested. So is
  that every setup that's shown gets rounded.

## What's checked on every run
Nothing is proved about the old calculator. Its setup is checked against the rules of stock, limits, the
steerer and adding up, and it's proved that only a setup that obeys them is kept for the report.

Nor is anything proved about the search that shares out a team's parts. Each match that it proposes is
checked against the same rules and the rider's tolerance, and every bike's parts are counted out of
the stock. If either check fails, the program panics and prints no sheet. It's proved that those checks
are enough: if there's a sheet, each bike obeys the rules, and together they use no more of a part than
the truck has.

## What's only tested
- Working out the places. The trigonometry uses floats, rounded to a picometre. It's tested against
  cases done by hand, a second calculation with vectors, and the old calculator, which has to choose
  the same seat, and put the hands in the same place where no spacers are used. A place over 20 m away
  would panic, and a test finds that the largest parts stay well inside that.
- That the report prints the setups that were measured, each in its own column. Generated setups are
  printed, read back from the words and measured again.
- That two stems or posts of one name are printed alike only if either can be fitted for the other.
- That with `--whole-mm`, the saddle's printed miss is that of the printed depth and slide. Drawn jobs
  and teams are printed with and without it, read back, compared and measured again.
- The line that says where the versions differ, for every combination of differences.
- That the miss which the old calculator expects is rounded as the measured ones are.
- Whether an empty cell reads `none fits`, `none in stock` or `none left`. Each bike of a drawn team is
  compared with its sheet by itself.
- Which reason is given for an old setup that's withheld.
- That the report, and each bike of a sheet, ends with the steerer that it needs whenever it shows a new
  stem on one that wasn't checked.
- That the new setup is still shown when the old calculator fails or crashes.
- The ties that NOTES.md settles, that cockpits which put the hands in one place do tie, and that a
  height is made from the fewest spacers.
- Reading and refusing the files, the report's layout, exit codes 2 and 3, and that the program exits
  with the code that was chosen.
- That a team's bike is never left without a match that it could have together with the earlier
  matched bikes, and that each takes the setup and the fewest spacers that step 2 gives it. Small drawn
  teams are compared with a model that tries everything, and so is the search by itself.
- A team's sheet and its time. Drawn teams of eight go through the built program, each within two
  seconds, and their sheets are read back, measured again and counted against the truck. Many
  have thin shims and few middling spacers.
