# Reviews

Both bugs below have since been fixed, and so have questions 1, 2, 4 and 7. The owner settled the other
questions as they stood, and NOTES.md has the rules.

## 2027-01-09, of 82ef674
One bug was found: `--team` can take minutes. No wrong answer, panic or broken limit was seen.

### Bug: `--team` takes minutes when the truck has thin shims and few middling spacers
**Input.** Eight riders on the example frame, with a tolerance of 1 at the hands. The truck has eight of
each of the example's stems and posts, and six sizes of spacer. After `stet build`, run this Python from
the project's top:

```python
import json, subprocess
rider, truck = (json.load(open(f"examples/{name}.json")) for name in ["rider", "truck"])
for part in truck["stems"] + truck["posts"]: part["count"] = 8
truck["spacers"] = [dict(thickness=size, count=count) for size, count in
                    [(10, 30), (5, 4), (2, 1), (0.5, 20), (0.3, 20), (0.2, 50)]]
json.dump(truck, open("tmp/truck.json", "w"))
files = []
for at, (x, y) in enumerate([(496, 600), (473, 622), (500, 586), (496, 600),
                             (467, 609), (476, 599), (502, 580), (466, 611)]):
    json.dump(dict(rider, hands=dict(x=x, y=y, tolerance=1)), open(f"tmp/{at}.json", "w"))
    files += [f"tmp/{at}.json", "examples/frame.json"]
subprocess.run(["tmp/main", "--team", *files, "tmp/truck.json"])
```

**Right answer.** The sheet, in a second or two. The team's ticket (e9559a9) asks for that from 40 kinds
of stem, 6 sizes of spacer and 12 kinds of post, "also when parts run short". This truck has 6, 6 and 3.
Each of these bikes by itself takes a tenth of a second at most.

**What it did.** It worked for two minutes (120 s of processor time), and then printed a sheet with
`Matches: 8 of 8.`

README.md warns only of "a contrived shortage of spacers", but this team was drawn at random, and not
tuned. The draw had 20 or 30 spacers of 10, up to four of 5, up to six of 2, 2.5 or 3, and 20 to 50 each
of three sizes of shim from 0.2 to 1. Tolerances were 1, 2 or 3. Of 1,000 such teams, 35 took over 2 s, 25
over 10 s, and five were stopped unfinished at 140 s. All 25 had shims of 0.5, 0.3 and 0.2. Two more, as
changes to the script above:
- Unfinished at 140 s. Spacers `(10, 30), (2, 3), (0.5, 20), (0.3, 20), (0.2, 50)` and a line `(5, 0)`.
  Hands `(492, 581), (496, 598), (499, 590), (496, 598), (489, 604), (482, 581), (499, 591), (502, 580)`.
- 28 s, at a tolerance of 2. Spacers `(10, 30), (3, 5), (0.5, 20), (0.3, 20), (0.2, 20)` and `(5, 0)`.
  Hands `(481, 584), (464, 617), (476, 598), (480, 600), (480, 602), (489, 589), (483, 578), (477, 597)`.

### For the owner to decide
Each follows README.md or NOTES.md, but could hurt a mechanic. The files are those in examples/, but for
what's given.
1. **Should the report say when the steerer wasn't checked?** With no `steerer_length`, the example is a
   MATCH that needs 75 mm of steerer. Give the frame 60 and it's no match. Only README.md says to check
   by eye, and the mechanic who's handed the report may not have read it.
2. **Should rounding count against the old calculator?** Put the hands at (498, 564), and the saddle at
   (-225.5, 708.5) with a tolerance of 0.5. Both versions choose the same setup, and both are a MATCH.
   With `--whole-mm`, the old one reads `no match` and "The versions differ in: post depth", only because
   the two columns are rounded by different rules.
3. **Should the report say why a figure still has tenths?** In that run the new depth is `149.5 in`, with
   no word of why. A mechanic who rounds it to 150 loses the match. With insertion limits of 150.2 to
   150.8 it's `150.2 in`, and rounding that breaks the limit.
4. **Should a post that has gone to another bike read `none fits`?** Leave one Setback 350 as the truck's
   only post, and give `--team` the example bike twice, the first with a tolerance of 0.5 at the hands.
   The first and most important bike gets no post, and reads `none fits` though that post fits it. No
   line says that the sharing is why, and its stem and spacers are still on the list to take.
5. **Should there be a limit on the number of spacers?** The nearest height wins however many it takes.
   In the bug's sheet, one MATCH is `18.0 = 1 x 10.0 + 2 x 0.3 + 37 x 0.2`.

### What was tried
- 1,500 drawn single bikes and 10,500 drawn teams of one to eight, about half with `--whole-mm`, against
  a separate model in Python that tries everything. They had repeated lines and bikes, ties, short
  steerers, narrow limits and tight tolerances. The new geometry's parts, settings, misses and verdicts
  all agreed, as did the lists to take and whether the exit code was 1.
- 4,000 drawn teams of eight, with 4 to 9 sizes of spacer and about as much of them in all as they needed.
  The slowest took 0.4 s. A search for slower ones led to the bug.
- Files that were empty, cut short, doubled, out of order or began with a byte order mark; repeated keys
  and nulls; exponents and too many decimals; the largest counts and lengths; names with newlines, escapes,
  wide characters or 100,000 letters; a folder or `-` for a file; and the program through a link, or
  without main.foreign. Each was read rightly or refused.

## 2027-01-09, a second look, of 2941870
One small bug was found: a tie between stems can go to the wrong one. No false MATCH, panic or broken
limit was seen. The slow `--team` above is still open, and matters more. Its script took 92 s and 42 MB.

### Bug: of two equally near stems, the one listed second can win
**Input.** Two stems that differ only in their names and their clamps. After `stet build`, run this Python
from the project's top:

```python
import json, subprocess
rider, frame, truck = (json.load(open(f"examples/{name}.json")) for name in ["rider", "frame", "truck"])
rider["hands"].update(x=477, y=587)
frame.update(head_angle=71, headset_cover=16.8)
truck["stems"] = [dict(name=name, length=110, angle=-20, clamp_height=clamp, count=1)
                  for name, clamp in [("First", 40.2), ("Second", 50.2)]]
for name, value in dict(rider=rider, frame=frame, truck=truck).items():
    json.dump(value, open(f"tmp/{name}.json", "w"))
subprocess.run(["tmp/main", "tmp/rider.json", "tmp/frame.json", "tmp/truck.json"])
```

**Right answer.** `First`, on `20.0 = 2 x 10.0`. NOTES.md says "Of equally near cockpits, the stem listed
first wins". First on 20 and Second on 15 both put the middle of the clamp 56.9 up the steerer, since
16.8 + 20 + 20.1 = 16.8 + 15 + 25.1. So the hands are in exactly the same place.

**What it did.** The new geometry chose `Second`, on `15.0 = 1 x 10.0 + 1 x 5.0`, and so did `--team`.

It's rare, and harms little, since the position is the same. It took a search aimed at such ties, and
showed only with clamps given in tenths.

### For the owner to decide
These follow README.md and NOTES.md. The files are those in examples/, but for what's given.

6. **Should two equally good handfuls count as a difference?** Put the hands at (487, 596), and leave Track
   120 as the only stem, with four spacers of 5, two of 10 and three of 15, in that order. The columns read
   `35.0 = 2 x 15.0 + 1 x 5.0` and `35.0 = 1 x 15.0 + 2 x 10.0`, above "The versions differ in: spacers."
   The height and the number are the same, so the geometry isn't why, though a reader would think so.
7. **Should `--whole-mm` keep the saddle within tolerance when the hands aren't?** Put the hands at
   (520, 592), and the saddle at (-225.5, 708.5) with a tolerance of 0.5. The bike is no match either way,
   but the option takes the saddle's miss from 0.1 to 0.8. With hands that match, it's kept within 0.5.
8. **Should a post at its very limit lose a tie?** List a 300 post and then a 400, both otherwise like
   Setback 350. The 300 is chosen, at `100.0 in`, which is the least that it allows. The 400 would put the
   saddle in the same place at 200 deep. So setting the chosen one a hair high breaks its limit.

### What was tried
- The old calculator's column, which the first review's model left out. On 4,000 drawn bikes, its stem,
  the hands' real and expected misses, its being withheld, the line of differences and the exit code
  agreed with legacy/bike_fit.py called directly and measured again. Each bike also got the same answer as
  a team of one, and the same verdict from a shuffled truck. On 2,400 more, with seat angles from 30 to
  90, both versions chose the same seat.
- 4,000 teams of eight built from a known answer, with exactly the spacers that it needs. All matched 8
  of 8. With one spacer fewer, shuffling the truck changed no verdict, and reversing the team never
  turned a shortage into 8 of 8.
- Time, with 6 sizes of spacer and none under 1 mm: those teams, and 6,000 with tolerances from 0.3 to 20.
  The slowest took 0.7 s. A truck of 200,000 stems took 6 s, and eight bikes with a tolerance and a spacer
  limit of 2,000 took 2.4 s.
- The call to Python: running out of its minute, four signals in the middle of it, and 40 runs at once.
  No process was left behind. An empty or misleading environment, and a bike_fit.py or decimal.py in the
  working folder, changed nothing.
- Pipes for files, closed standard streams, Latin-1, UTF-16 and CRLF, odd file names, names with NUL or
  direction marks, swapped files, and options repeated or put last. Each was read rightly or refused.
