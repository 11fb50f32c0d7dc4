import ./samples { spacers }

fn example() -> Pile { Pile.of([spacers(0.4, 2), spacers(10, 5), spacers(0.6, 1)]) }

test "a pile is thickest first, and loses what's taken" {
  expect example().without([spacers(10, 5), spacers(0.4, 1)]).spacers()
    == [spacers(10, 0), spacers(0.6, 1), spacers(0.4, 1)]
}

test "the thinnest two sizes merge into slices of the same total height" {
  merged = example().with_thinnest_merged() else panic("it has three sizes")
  expect merged.spacers() == [spacers(10, 5), spacers(0.2, 7)]
  expect Pile.of([spacers(10, 5)]).with_thinnest_merged() is none
}

test "a size with no limit is never used up, even once it's merged" {
  easier = example().with_commonest_unlimited() else panic("it has limits")
  expect easier.without([spacers(10, 9)]) == easier
  expect easier.without([spacers(0.4, 1)]) != easier

  merged = easier.with_thinnest_merged()?.with_thinnest_merged() else panic("it has three sizes")
  expect merged.without([spacers(0.2, 1000)]) == merged
}

test "a size that has run out isn't brought back, so the easier piles come to an end" {
  easier = Pile.of([spacers(10, 0), spacers(5, 1)]).with_commonest_unlimited()
  expect easier is some(pile) and pile.with_commonest_unlimited() is none
}
