// The handfuls of spacers that make one height. Unlike a bike by itself, one of a team may have to
// pass over the smallest, to leave another bike the spacers that it needs.
import ./job { Count, Length, Spacers }

// Returns a handful of the fewest spacers, of those for which what's left of `pile` is `enough`. A
// pile has each size once, thickest first.
pub fn fewest(pile: [Spacers], height: Length, enough: fn([Spacers]) -> Bool) -> List<Spacers>? {
  var best = try first(pile, height, Int.max_value(), enough)
  while first(pile, height, best.sum(size => size.count) - 1, enough) is some(smaller) {
    best = smaller
  }

  best
}

// Returns any such handful that has at most `most_pieces`.
pub fn first(
  pile: [Spacers],
  height: Length,
  most_pieces: Int,
  enough: fn([Spacers]) -> Bool,
) -> List<Spacers>? {
  var hand = Hand { left: copy pile, held: [] }
  if hand.fill(0, height, most_pieces, enough) { hand.held } else { none }
}

type Hand { left: List<Spacers>, held: List<Spacers> }

// Adds `height` from the sizes at `from` and after. If it fails, it puts back all that it took.
fn Hand.fill(
  edit self,
  from: Int,
  height: Length,
  most_pieces: Int,
  enough: fn([Spacers]) -> Bool,
) -> Bool {
  if height == 0 { return most_pieces >= 0 and enough(@left) }
  for at in from..@left.size {
    Spacers { thickness, count: in_stock } = @left[at]
    if height.units.ceil_div(thickness.units) > most_pieces { break }

    most: Count = min(in_stock, height.units / thickness.units)
    for count in reverse 1..most + 1 {
      @left[at].count -= count
      @held.push(Spacers { thickness, count })
      if @fill(at + 1, height - thickness * count, most_pieces - count, enough) { return true }
      @held.truncate(@held.size - 1)
      @left[at].count += count
    }
  }

  false
}
