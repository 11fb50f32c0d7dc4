# Same Position on Another Bike

This command tells a race mechanic which stem, spacers and seat post from the team truck put a rider's
hands and saddle in their usual places on a spare frame. The team's older Python calculator
(legacy/bike_fit.py) treats spacers as rising vertically, though they follow a tilted tube. So the
command runs that too, and prints how far each version's setup would really be from the targets.

## Running it
Building needs Stet, Python 3.11 or later and a C compiler. Keep the folder main.foreign beside the
program. These commands set up one bike from the example files:

    stet build
    tmp/main examples/rider.json examples/frame.json examples/truck.json

```text
Marta Oyen on Spare 54
Lengths are in mm. The tolerance is 3.0 at the hands and 2.0 at the saddle.

                   Old calculator              New geometry
Stem               Track 110 (110.0 at -17°)   Track 120 (120.0 at -17°)
Stem clamp         40.0 high, one way up       40.0 high, one way up
Spacers            30.0 = 2 x 10.0 + 2 x 5.0   30.0 = 2 x 10.0 + 2 x 5.0
Seat post          Setback 350                 Setback 350
Post size          27.2 x 350.0, 25.0 setback  27.2 x 350.0, 25.0 setback
Post's own limits  100.0 to 280.0 deep         100.0 to 280.0 deep
Post depth         150.0 in, 200.0 showing     150.0 in, 200.0 showing
Saddle on rails    9.0 back                    9.0 back
Hands miss by      10.5 (10.4 back, 0.7 low)   0.8 (0.4 back, 0.6 low)
Saddle misses by   0.1                         0.1
Verdict            no match                    MATCH

The versions differ in: stem.
The old calculator, with upright spacers, expects its hands to miss by 1.6.
The steerer wasn't checked. The new setup needs at least 75.0 of it.
```

| Exit code | Meaning |
|-|-|
| 0 | The new setup is a match. |
| 1 | It isn't. The nearest that the truck allows is shown, rounded if you gave `--whole-mm`. |
| 2 | An argument or a file is wrong, Python couldn't start, or the report couldn't be written. |
| 3 | The new setup is a match, but the old calculator failed or its setup broke a rule. |

## The three files
The files are JSON, and you can start from those in examples/. Lengths are millimetres to one decimal
place, and angles are degrees to two. Every field is required but `can_flip` and `steerer_length`.

- **Rider.** `hands` is the centre of the handlebar clamp, and `saddle` is the top of the saddle above
  the middle of its rails. Each has an `x` ahead of the bottom bracket (negative behind it), a `y`
  above it, and a `tolerance`. `saddle_above_rails` is the saddle's own height, and `rail_travel` is
  how far it slides each way.
- **Frame.** `reach`, `stack` and the two angles are as on a geometry chart. `headset_cover` is the
  cover's height, and `max_spacer_height` is what may go between it and the stem. `seat_tube` runs
  from the bottom bracket to the top of the collar. A post has to have the `post_diameter`, and be
  between `min_insertion` and `max_insertion` deep. `steerer_length` is how much steerer stands out
  of the top of the head tube, measured along it. The cover, the spacers and the stem's clamp together
  may be at most 3.0 more than that, which is the usual gap under the top cap.
- **Truck.** Each of its `stems`, `spacers` and `posts` has a `count` in stock. A stem's `angle` is
  from square to the steerer, negative for down, and `clamp_height` is how much steerer it covers.
  It's tried upside down only if it says `can_flip`. A post's `length` runs from its foot to the
  rails, its `setback` is square to it, and it has insertion limits of its own.

**If `steerer_length` is left out, the mechanic has to measure the steerer,** since a MATCH may then
stand higher than the fork can hold. Wherever the new version then shows a stem, match or not, the last
line says how much it needs: the cover, the spacers and the clamp, less 3.0, and never below 0.0.

## A team's bikes from one truck
With `--team`, the command shares one truck among one to eight bikes, and doesn't run the old
calculator. Give a rider and a frame for each bike, most important first, and then the truck. Each pair
is a bike of its own, even if a file is repeated.

    tmp/main --team examples/rider.json examples/frame.json \
      examples/second_rider.json examples/second_frame.json examples/truck.json

```text
1. Marta Oyen on Spare 54
Lengths are in mm. The tolerance is 3.0 at the hands and 2.0 at the saddle.
Stem               Track 120 (120.0 at -17°)
Stem clamp         40.0 high, one way up
Spacers            30.0 = 2 x 10.0 + 2 x 5.0
Seat post          Setback 350
Post size          27.2 x 350.0, 25.0 setback
Post's own limits  100.0 to 280.0 deep
Post depth         150.0 in, 200.0 showing
Saddle on rails    9.0 back
Hands miss by      0.8 (0.4 back, 0.6 low)
Saddle misses by   0.1
Verdict            MATCH
The steerer wasn't checked. This setup needs at least 75.0 of it.

2. Ines Baro on Spare 56
Lengths are in mm. The tolerance is 3.0 at the hands and 2.0 at the saddle.
Stem               Track 110 (110.0 at -17°)
Stem clamp         40.0 high, one way up
Spacers            7.5 = 1 x 5.0 + 1 x 2.5
Seat post          Setback 350
Post size          27.2 x 350.0, 25.0 setback
Post's own limits  100.0 to 280.0 deep
Post depth         139.8 in, 210.2 showing
Saddle on rails    4.7 back
Hands miss by      0.7 (0.6 forward, 0.1 low)
Saddle misses by   0.1
Verdict            MATCH

Take from the truck:
1 x stem Track 110 (110.0 at -17°), 40.0 high, one way up
1 x stem Track 120 (120.0 at -17°), 40.0 high, one way up
2 x spacer 10.0
3 x spacer 5.0
1 x spacer 2.5
2 x post Setback 350, 27.2 x 350.0, 25.0 setback, 100.0 to 280.0 deep

Matches: 2 of 2.
```

The parts are shared out in three steps:
1. Going down the list, a bike is to be a match if it can be one together with all the earlier bikes
   that are, however their parts have to be swapped about.
2. Those bikes choose in order. Each takes its best setup that leaves the later ones their matches.
3. The other bikes come last, in order, and each takes the nearest setup from what's left.

The sheet says if a bike that's no match would be one with the truck to itself. A stem or a post reads
`none left` if the bike gets none, but would get one with the truck to itself. Any other empty cell reads
as it would with the truck to itself. The exit code is 0 if every bike is a match, 1 if some bike isn't,
and 2 for the same troubles as above.

Eight bikes usually take under a tenth of a second, from 40 kinds of stem, 6 sizes of spacer and 12
kinds of post. With that many sizes, thin shims included, no team that was tried took over a second or
two. The search never gives up on a match, so **one kind of truck can still be slow:** it has some 15
to 20 sizes of spacer, a few of each and none to spare, for riders whose hands have to be within about
0.3. A few in a thousand teams drawn with such trucks took over two seconds, and the slowest ever seen
took 26.

## The saddle in whole millimetres
Add `--whole-mm` to either command to get the saddle's setting in whole millimetres.

    tmp/main --whole-mm examples/rider.json examples/frame.json examples/truck.json

The parts are chosen as they are without the option. Then the post's depth and the saddle's slide are
each rounded to the nearest whole millimetre, in both columns and for every bike of a team. At .5, a
depth goes deeper and a slide goes toward the middle of the rails, so 162.5 in and 4.5 forward become
163.0 in and 4.0 forward. The saddle's miss, the verdict and the line of differences go by the
settings that are printed. Spacers aren't rounded.

Two things come before the nearest millimetre:
- **The limits.** A figure that would round past a limit of the frame, the post or the rails is rounded
  the other way. A depth stays in tenths if its limits hold no whole millimetre.
- **The saddle's tolerance.** If rounding would take a saddle out of its tolerance, a figure is rounded
  the other way, or at worst stays in tenths, whatever the hands do.

So **if a figure still has tenths, don't round it yourself.** That would break a limit or take the
saddle out of its tolerance. The report doesn't say which.

## How each rule is checked
NOTES.md lists the rules that must always hold, and the smaller ones, such as ties. `stet prove --thorough`
runs the proofs, and `stet test --thorough --scripts` runs the tests. Each rule below is checked in one
of three ways, by a file in src/ unless it says test/.

- **Proved** means that it holds for every input. The proofs are about the setups that the program works
  out. They don't cover reading the files, the trigonometry or printing. Nor do they say how long a run
  takes, or that it never stops with an internal error (a panic).
- **Checked on every run** means that nothing is proved about the code that proposes a setup, but the
  setup has to pass a check, and it's proved that the check is enough. An old calculator's setup that
  fails is withheld. If a team's fails, the program panics and prints no sheet.
- **Only tested** means that it was tried on chosen or drawn inputs.

### One bike
| Rule | How | Where |
|-|-|-|
| The new setup uses only parts in stock, and its spacers add up exactly to its stated height. | Proved | search.stet, rules.stet |
| It keeps within the spacer limit, both sets of insertion limits and the rails. Its stem's top is at most 3.0 above the steerer's, where that's given. | Proved | search.stet, rules.stet |
| The old calculator's setup is kept only if it obeys those rules too. | Checked on every run | comparison.stet |
| If any setup that obeys them is a match, the new version finds one. That covers every stem either way up that it can go, every handful of spacers, and every post, depth and slide in steps of 0.1. | Proved | search.stet |
| Before any rounding, no such setup puts the hands nearer. Nor does any put the saddle nearer, going by misses rounded up to 0.1. | Proved | search.stet |
| The verdict is MATCH exactly when the hands and the saddle are both within tolerance. | Proved | verdict.stet, report.stet |
| A steerer of up to 2,000 holds a setup exactly when it's at least as long as the length that's worked out. | Proved | rules.stet |
| Once there's a report, the code that's chosen is 1 exactly when the truck can't make a match. It's 0 exactly when the new setup is a match and the old calculator's is shown. | Proved | main.stet |
| Ties go as NOTES.md says, cockpits in one place do tie, and a height takes the fewest spacers. | Only tested | search.tests, geometry.tests, stacks.tests |
| The hands and the saddle are where the geometry says, to a picometre, and the largest parts stay inside the 20 m at which it would panic. It's compared with cases done by hand, with vectors and with the old calculator. | Only tested | geometry.tests, comparison.tests, test/large.py |
| The new setup is still shown when the old calculator fails or crashes. | Only tested | main.tests, test/run.sh |

### A team
| Rule | How | Where |
|-|-|-|
| A matched bike obeys the same rules of stock and limits as a single bike. | Checked on every run | team.stet |
| Together, the bikes use no more of a part than the truck has. | Checked on every run | team.stet, stock.stet |
| The list to take has exactly as many of each stem, spacer size and post as the bikes use. | Proved | team.stet |
| Each verdict goes by that bike's own rider's tolerances. The code that's chosen is 0 if every bike is a match, and else 1. | Proved | report.stet, main.stet |
| A bike in step 3 gets the nearest setup that obeys the rules, from the parts that it's offered. | Proved | team.stet |
| That bike is found to have lost its match exactly when it would be one with the truck to itself. A missing stem or post is put down to the sharing, unless none in the whole truck fits. | Proved | team.stet |
| Step 3 is offered just what's left, and its findings reach the sheet. | Only tested | team.tests, sheet.tests |
| No bike goes without a match that step 1 gives it, and each takes the setup and the fewest spacers that step 2 gives it. Small teams are compared with a model that tries everything. | Only tested | team.tests, sharing.tests, handfuls.tests |
| Drawn teams of eight take under two seconds, thin shims included. Their sheets are read back, measured again and counted against the truck. | Only tested | test/team.py, test/shims.py |

### With `--whole-mm`
| Rule | How | Where |
|-|-|-|
| Rounding changes no stem, spacer or post, nor the list to take. | Proved | comparison.stet, team.stet |
| A rounded setup keeps within the insertion limits and the rails. | Proved | rounding.stet |
| A saddle that's within its tolerance stays within it, so no setup loses its match. | Proved | rounding.stet |
| If both versions chose the same post, depth and slide, they're rounded alike. | Proved | comparison.stet |
| Rounding gives the nearest whole depth and slide that the limits allow, with .5 going as above, unless that would take the saddle out of its tolerance. | Proved | rounding.stet |
| Where it would, the setting is the one that NOTES.md gives. | Only tested | rounding.tests |
| Every setup that's shown gets rounded, and the saddle's printed miss is that of its printed setting. | Only tested | report.tests, test/team.py |

### Reading and printing
| Rule | How | Where |
|-|-|-|
| The spacers to list have each size once, thickest first, and are exactly the setup's. | Proved | report.stet |
| Each column prints the setup that was measured. Drawn setups are read back from the words and measured again. | Only tested | report.tests |
| Two parts of one name are printed alike only if either can be fitted for the other. | Only tested | report.tests |
| An empty cell rightly reads `none fits`, `none in stock` or `none left`. | Only tested | report.tests, sheet.tests |
| A new stem on an unchecked steerer comes with the length that it needs. | Only tested | report.tests, sheet.tests |
| The remarks name each difference between the versions, round the old calculator's expected miss as the others are, and give the right reason for a withheld setup. | Only tested | report.tests, rules.tests |
| Files are read exactly, and bad ones are refused. | Only tested | job.tests, main.tests |
| The layout is as shown, the exit codes 2 and 3 are right, and the program exits with the code that was chosen. | Only tested | main.tests, test/run.sh |
