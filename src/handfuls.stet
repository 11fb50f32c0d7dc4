// The handfuls of spacers that make one height. Unlike a bike by itself, one of a team may have to
// pass over the smallest, to leave another bike the spacers that it needs.
import ./job { Length, Spacers, Thickness }
import ./rules { height_in_tenths }

// Returns a handful of the fewest spacers, of those that `will_do`. `sizes` has each size once,
// thickest first. If a handful will do, it has to stay so when several of its spacers are swapped
// for one of the same height that's left.
pub fn fewest(sizes: [Spacers], height: Length, will_do: fn([Spacers]) -> Bool) -> List<Spacers>? {
  var best = try first(sizes, height, will_do)
  while first_of_at_most(sizes, height, best.sum(size => size.count) - 1, will_do)
      is some(smaller) {
    best = smaller
  }

  best
}

// Returns any such handful, however many spacers it has.
pub fn first(sizes: [Spacers], height: Length, will_do: fn([Spacers]) -> Bool) -> List<Spacers>? {
  first_of_at_most(sizes, height, Int.max_value(), will_do)
}

fn first_of_at_most(
  sizes: [Spacers],
  height: Length,
  most_pieces: Int,
  will_do: fn([Spacers]) -> Bool,
) -> List<Spacers>? {
  var hand = Hand { left: copy sizes, held: [] }
  if hand.fill(0, height, most_pieces, will_do) { hand.held } else { none }
}

type Hand { left: List<Spacers>, held: List<Spacers> }

// Adds `height` from the sizes at `from` and after. If it fails, it puts back all that it took.
//
// Shortcut: heights out of reach. A count is skipped if all the thinner spacers together couldn't
// make up the rest, and a size if even it would need more than `most_pieces`.
fn Hand.fill(
  edit self,
  from: Int,
  height: Length,
  most_pieces: Int,
  will_do: fn([Spacers]) -> Bool,
) -> Bool {
  if height == 0 { return most_pieces >= 0 and will_do(@held) }
  var within_reach = height_in_tenths(@left[from..])
  for at in from..@left.size {
    Spacers { thickness, count: in_stock } = @left[at]
    if height.units > within_reach or height.units.ceil_div(thickness.units) > most_pieces { break }

    within_reach -= i128(thickness.units) * in_stock
    least = Int(max(height.units - within_reach, 1)).ceil_div(thickness.units)
    most = min(in_stock, height.units / thickness.units)
    if least > most { continue }  // This saves asking most_worth_taking, which is slow.
    for count in reverse least..min(most, @most_worth_taking(at)) + 1 {
      @left[at].count -= count
      @held.push(Spacers { thickness, count })
      if @fill(at + 1, height - thickness * count, most_pieces - count, will_do) { return true }
      @held.truncate(@held.size - 1)
      @left[at].count = in_stock
    }
  }

  false
}

// Shortcut: thin for thick. It's never worth holding several spacers that add up to one that's
// left. That one is fewer, and the thin ones can do its job for another bike.
fn Hand.most_worth_taking(self, at: Int) -> Int {
  var most = Int.max_value()
  for size in @left[..at] {
    if size.count == 0 { continue }
    needed = fewest_to_complete(size.thickness.units, @left[at].thickness, @held) else continue
    most = min(most, needed - 1)
  }

  most
}

// Returns how few spacers of one size, at least one, make `tenths` with some of those `held`.
fn fewest_to_complete(tenths: Int, thickness: Thickness, held: [Spacers]) -> Int? {
  size = held.last() else {
    return if tenths % thickness.units == 0 { tenths / thickness.units } else { none }
  }

  var best: Int? = none
  for count in 0..min(size.count, (tenths - 1) / size.thickness.units) + 1 {
    rest = tenths - size.thickness.units * count
    needed = fewest_to_complete(rest, thickness, held[..held.size - 1]) else continue
    best = min(needed, best else needed)
  }

  best
}
