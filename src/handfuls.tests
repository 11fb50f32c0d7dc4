import ./job { Mm }
import ./rules { tally }
import ./samples { spacers }
import ./stacks

expect fewest([], 0, _ => true) == List<Spacers>()
expect fewest([], 0, _ => false) is none
expect fewest([spacers(5, 1), spacers(3, 2)], 7, _ => true) is none
expect fewest([spacers(2.5, Int.max_value())], 7.5, _ => true) == [spacers(2.5, 3)]

test "the thickest spacer isn't always among the fewest" {
  expect fewest([spacers(4, 1), spacers(3, 2), spacers(1, 2)], 6, _ => true) == [spacers(3, 2)]
}

test "more spacers are taken if that leaves another bike its own" {
  pile = [spacers(10, 1), spacers(5, 1), spacers(3, 5)]
  expect fewest(pile, 15, _ => true) == [spacers(10, 1), spacers(5, 1)]
  expect fewest(pile, 15, held => tally(held, 10) == 0) == [spacers(3, 5)]
}

type Step = Int where 1 <= it <= 3
type Few = Int where 0 <= it <= 3
type Tenths = Int where 0 <= it <= 24

fn can_make(pile: [Spacers], tenths: Int) -> Bool {
  stacks.buildable(pile, Mm.units(tenths)).last()?.height.units == tenths
}

fn left_after(held: [Spacers], pile: [Spacers]) -> List<Spacers> {
  pile.map(size => spacers(size.thickness, size.count - Int(tally(held, size.thickness))))
}

test "it agrees with trying every handful" (lines: [(Step, Few); 4], ours: Tenths, theirs: Tenths) {
  var pile = List<Spacers>(), thickness = 0
  for (step, count) in lines {
    thickness += step
    pile.insert(0, spacers(Mm.units(thickness), count))
  }

  var sizes = List<Int>()
  for handful in 0..256 {
    counts = List.filled_by(4, at => (handful >> (2 * at)) & 3)
    if [0, 1, 2, 3].any(at => counts[at] > pile[at].count) { continue }
    if [0, 1, 2, 3].sum(at => counts[at] * pile[at].thickness.units) != ours { continue }
    left = List.filled_by(4, at => spacers(pile[at].thickness, pile[at].count - counts[at]))
    if can_make(left, theirs) { sizes.push(counts.sum()) }
  }

  found = fewest(pile, Mm.units(ours), held => can_make(left_after(held, pile), theirs))
  expect found.map(held => held.sum(size => size.count)) == sizes.min()
  if found is some(held) {
    expect held.sum(size => size.thickness.units * size.count) == ours
    expect can_make(left_after(held, pile), theirs)
  }
}

test "thin spacers aren't tried in place of a thick one that's left" {
  var tried = 0
  pile = [spacers(10, 9), spacers(5, 9), spacers(3, 9), spacers(2, 9)]
  found = first(pile, 20, _ => {
    tried += 1
    false
  })

  // They're two 10s, and a 5 with five 3s. Any other has several that add up to 10 or to 5.
  expect found is none and tried == 2
}
