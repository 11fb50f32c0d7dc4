import random
import ./job { Mm }
import ./samples { spacers }

fn way(part: Int, height: Length) -> Way { Way { part, height } }

expect can_meet([], Supply { parts: [], spacers: [] })
expect not can_meet([[]], Supply { parts: [1], spacers: [] })

test "a bike passes over the only part that suits another" {
  either: Need = [way(0, 0), way(1, 0)]
  only_first: Need = [way(0, 0)]
  supply = Supply { parts: [1, 1], spacers: [] }
  expect can_meet([either, only_first], supply)
  expect choose(either, [only_first], supply)?.way == 1
  expect not can_meet([either, only_first, either], supply)
}

test "a bike takes a worse way if the best would use another's spacers" {
  supply = Supply { parts: [2], spacers: [spacers(5, 1), spacers(10, 1)] }
  expect choose([way(0, 10), way(0, 15), way(0, 5)], [[way(0, 10)]], supply)
    == Choice { way: 2, spacers: [spacers(5, 1)] }
}

// Tries every number of each size, and returns each handful's number of pieces and what it leaves.
fn every_handful(pile: [Spacers], tenths: Int) -> List<(Int, List<Spacers>)> {
  size = pile.last() else return if tenths == 0 { [(0, [])] } else { [] }
  var found = List<(Int, List<Spacers>)>()
  for count in 0..=size.count {
    for (pieces, left) in every_handful(
      pile[..pile.size - 1],
      tenths - count * size.thickness.units,
    ) {
      found.push((pieces + count, left + [spacers(size.thickness, size.count - count)]))
    }
  }

  found
}

// Returns the first way that will do and its fewest spacers, by trying all that every bike can
// take.
fn plain_choice(needs: [Need], supply: Supply) -> (Int, Int)? {
  for at, tried in needs[0] {
    if supply.parts[tried.part] == 0 { continue }
    var parts = copy supply.parts
    parts[tried.part] -= 1
    for (pieces, left) in every_handful(supply.spacers, tried.height.units).sorted_by(it => it.0) {
      if needs.size == 1 or plain_choice(needs[1..], Supply { parts, spacers: left }) is not none {
        return (at, pieces)
      }
    }
  }

  none
}

fn expect_as_plain_choice(needs: [Need], supply: Supply) {
  expected = plain_choice(needs, supply)
  expect can_meet(needs, supply) == (expected is not none)
  expect choose(needs[0], needs[1..], supply)
      .map(choice => (choice.way, choice.spacers.sum(size => size.count)))
    == expected
}

// The draws come from a seed, since generated values lean toward supplies that are empty.
test "it agrees with trying everything, bike by bike" (seed: u64) {
  var rng = random.new(seed)
  for _ in 0..20 {
    var pile = List<Spacers>()
    for tenths in 1..=8 {
      if rng.below(2) == 0 { pile.push(spacers(Mm.units(tenths), rng.below(4))) }
    }

    rng.shuffle(edit pile)
    supply = Supply { parts: List.filled_by(4, _ => rng.below(4)), spacers: pile }
    var needs = List.filled_by(1 + rng.below(5), _ => {
      List.filled_by(1 + rng.below(5), _ => way(rng.below(4), Mm.units(rng.below(13))))
    })

    if rng.below(2) == 0 { needs.push(needs[rng.below(needs.size)]) }
    expect_as_plain_choice(needs, supply)
  }
}

// A rider's tolerance gives each part a run of heights.
test "it agrees with trying everything, where some parts are plentiful" (seed: u64) {
  var rng = random.new(seed)
  for _ in 0..20 {
    pile = [1, 2, 3, 5, 8].map(tenths => spacers(Mm.units(tenths), rng.below(3)))
    supply = Supply {
      parts: List.filled_by(3, _ => [1, 1, 2, 8][rng.below(4)]),
      spacers: copy pile[..],
    }

    var needs = List.filled(1 + rng.below(4), Need())
    for edit need in needs {
      for _ in 0..=rng.below(2) {
        (part, lowest) = (rng.below(3), rng.below(10))
        need += List.filled_by(1 + rng.below(4), step => way(part, Mm.units(lowest + step)))
      }

      rng.shuffle(edit need)
    }

    if rng.below(2) == 0 { needs.push(needs[rng.below(needs.size)]) }
    expect_as_plain_choice(needs, supply)
  }
}

// Trying all that the other bikes could take from so many spacers would be far too slow.
test "a shortage of one size is found among plenty of the others" {
  pile = [spacers(10, 30), spacers(8, 30), spacers(6, 30), spacers(4, 30), spacers(2, 30)]
  odd = List.filled_by(8, bike => List.filled_by(3, step => way(0, Mm(41 + 2 * (bike + step)))))
  expect can_meet(odd, Supply { parts: [8], spacers: pile + [spacers(3, 8)] })
  expect not can_meet(odd, Supply { parts: [8], spacers: pile + [spacers(3, 7)] })
}

// Each bike has 8 mm that no 10 can make, and the shims come to 64 mm.
test "a shortage of the shims' total height is found among plenty of thick spacers" {
  needs = List.filled_by(
    8,
    bike => List.filled_by(3, step => way(0, Mm.units(180 + 100 * (bike % 3) + step))),
  )
  thick = [spacers(10, 30), spacers(2, 3), spacers(0.5, 50), spacers(0.3, 60)]
  expect can_meet(needs, Supply { parts: [8], spacers: thick + [spacers(0.2, 75)] })
  expect not can_meet(needs, Supply { parts: [8], spacers: thick + [spacers(0.2, 74)] })
}

test "a spacer is only wasted if the same part does without it" {
  supply = Supply { parts: [1, 1], spacers: [spacers(5, 1), spacers(2, 1)] }
  expect can_meet([[way(0, 5), way(1, 7)], [way(0, 0)]], supply)
}

test "shims may be too many to count once they're merged" {
  pile = [spacers(0.7, 1), spacers(0.4, Int.max_value() - 1), spacers(0.2, Int.max_value() - 1)]
  expect not can_meet([[way(0, 0.9)], [way(0, 1.1)]], Supply { parts: [2], spacers: pile })
}
