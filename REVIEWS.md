# Reviews

## 2027-01-09, of 82ef674
One bug was found: `--team` can take minutes. No wrong answer, panic or broken limit was seen.

### Bug: `--team` takes minutes when the truck has thin shims and few middling spacers
**Input.** Eight riders on the example frame, with a tolerance of 1 at the hands. The truck has eight of
each of the example's stems and posts, and six sizes of spacer. After `stet build`, run this Python from
the project's top:

```python
import json, subprocess
rider, truck = (json.load(open(f"examples/{name}.json")) for name in ["rider", "truck"])
for part in truck["stems"] + truck["posts"]: part["count"] = 8
truck["spacers"] = [dict(thickness=size, count=count) for size, count in
                    [(10, 30), (5, 4), (2, 1), (0.5, 20), (0.3, 20), (0.2, 50)]]
json.dump(truck, open("tmp/truck.json", "w"))
files = []
for at, (x, y) in enumerate([(496, 600), (473, 622), (500, 586), (496, 600),
                             (467, 609), (476, 599), (502, 580), (466, 611)]):
    json.dump(dict(rider, hands=dict(x=x, y=y, tolerance=1)), open(f"tmp/{at}.json", "w"))
    files += [f"tmp/{at}.json", "examples/frame.json"]
subprocess.run(["tmp/main", "--team", *files, "tmp/truck.json"])
```

**Right answer.** The sheet, in a second or two. The team's ticket (e9559a9) asks for that from 40 kinds
of stem, 6 sizes of spacer and 12 kinds of post, "also when parts run short". This truck has 6, 6 and 3.
Each of these bikes by itself takes a tenth of a second at most.

**What it did.** It worked for two minutes (120 s of processor time), and then printed a sheet with
`Matches: 8 of 8.`

README.md warns only of "a contrived shortage of spacers", but this team was drawn at random, and not
tuned. The draw had 20 or 30 spacers of 10, up to four of 5, up to six of 2, 2.5 or 3, and 20 to 50 each
of three sizes of shim from 0.2 to 1. Tolerances were 1, 2 or 3. Of 1,000 such teams, 35 took over 2 s, 25
over 10 s, and five were stopped unfinished at 140 s. All 25 had shims of 0.5, 0.3 and 0.2. Two more, as
changes to the script above:
- Unfinished at 140 s. Spacers `(10, 30), (2, 3), (0.5, 20), (0.3, 20), (0.2, 50)` and a line `(5, 0)`.
  Hands `(492, 581), (496, 598), (499, 590), (496, 598), (489, 604), (482, 581), (499, 591), (502, 580)`.
- 28 s, at a tolerance of 2. Spacers `(10, 30), (3, 5), (0.5, 20), (0.3, 20), (0.2, 20)` and `(5, 0)`.
  Hands `(481, 584), (464, 617), (476, 598), (480, 600), (480, 602), (489, 589), (483, 578), (477, 597)`.

### For the owner to decide
Each follows README.md or NOTES.md, but could hurt a mechanic. The files are those in examples/, but for
what's given.
1. **Should the report say when the steerer wasn't checked?** With no `steerer_length`, the example is a
   MATCH that needs 75 mm of steerer. Give the frame 60 and it's no match. Only README.md says to check
   by eye, and the mechanic who's handed the report may not have read it.
2. **Should rounding count against the old calculator?** Put the hands at (498, 564), and the saddle at
   (-225.5, 708.5) with a tolerance of 0.5. Both versions choose the same setup, and both are a MATCH.
   With `--whole-mm`, the old one reads `no match` and "The versions differ in: post depth", only because
   the two columns are rounded by different rules.
3. **Should the report say why a figure still has tenths?** In that run the new depth is `149.5 in`, with
   no word of why. A mechanic who rounds it to 150 loses the match. With insertion limits of 150.2 to
   150.8 it's `150.2 in`, and rounding that breaks the limit.
4. **Should a post that has gone to another bike read `none fits`?** Leave one Setback 350 as the truck's
   only post, and give `--team` the example bike twice, the first with a tolerance of 0.5 at the hands.
   The first and most important bike gets no post, and reads `none fits` though that post fits it. No
   line says that the sharing is why, and its stem and spacers are still on the list to take.
5. **Should there be a limit on the number of spacers?** The nearest height wins however many it takes.
   In the bug's sheet, one MATCH is `18.0 = 1 x 10.0 + 2 x 0.3 + 37 x 0.2`.

### What was tried
- 1,500 drawn single bikes and 10,500 drawn teams of one to eight, about half with `--whole-mm`, against
  a separate model in Python that tries everything. They had repeated lines and bikes, ties, short
  steerers, narrow limits and tight tolerances. The new geometry's parts, settings, misses and verdicts
  all agreed, as did the lists to take and whether the exit code was 1.
- 4,000 drawn teams of eight, with 4 to 9 sizes of spacer and about as much of them in all as they needed.
  The slowest took 0.4 s. A search for slower ones led to the bug.
- Files that were empty, cut short, doubled, out of order or began with a byte order mark; repeated keys
  and nulls; exponents and too many decimals; the largest counts and lengths; names with newlines, escapes,
  wide characters or 100,000 letters; a folder or `-` for a file; and the program through a link, or
  without main.foreign. Each was read rightly or refused.
