// The heights that the truck's spacers can be stacked to.
part proofs/stacks

import ./job { Length, Mm, Spacers, Thickness }
import ./rules { are_among, number_of, total_tenths }

pub data Stack { height: Length, spacers: List<Spacers>, pieces: Int }

pub spec fn is_sound(stack: Stack, stock: [Spacers], max_height: Length) -> Bool {
  are_among(stack.spacers, stock)
    and total_tenths(stack.spacers) == stack.height.units
    and stack.height <= max_height
}

// Returns the stack with the fewest spacers for each height that can be built, lowest first.
// Taking the thickest spacer each time would miss some, as 6 mm from a 5 and two 3s.
pub fn buildable(stock: [Spacers], max_height: Length) -> List<Stack> {
  claim every stack in result { is_sound(stack, stock, max_height) }
  claim every other: Stack {
    if is_sound(other, stock, max_height) {
      any stack in result { stack.height == other.height }
    }
  }

  var by_height = List<Stack?>.filled(max_height.units + 1, none)
  by_height[0] = Stack { height: 0, spacers: [], pieces: 0 }
  for at, size in stock {
    invariant are_sound(by_height, stock[..at], max_height)
    invariant every tenths in 0..by_height.size {
      if can_make(stock[..at], tenths) { by_height[tenths] is not none }
    }

    by_height = with_size(by_height, stock[..at], size, max_height)
  }

  prove every other: Stack {
    if is_sound(other, stock, max_height) {
      by_height[other.height.units] is some(stack) and stack.height == other.height
    }
  } by {
    any_handful_can_be_made(other.spacers, stock)
  }

  by_height.filter_map(stack => stack)
}

spec fn are_sound(by_height: [Stack?], stock: [Spacers], max_height: Length) -> Bool {
  every slot in by_height {
    if slot is some(stack) { is_sound(stack, stock, max_height) }
  }
}

// Tops each stack with each number of spacers of one more size. A stack's index is its height in
// tenths of a millimetre.
fn with_size(
  by_height: [Stack?],
  used: [Spacers],
  size: Spacers,
  max_height: Length,
) -> List<Stack?> {
  proved require are_sound(by_height, used, max_height)
  proved require by_height.size == max_height.units + 1 and are_in_place(by_height)
  claim are_sound(result, used + [size], max_height)
  claim result.size == by_height.size and are_in_place(result)
  claim every below in 0..by_height.size {
    every count in 0..=size.count { is_topped(by_height, result, size, below, count) }
  }

  var best = copy by_height
  for at, slot in by_height {
    invariant are_sound(best, used + [size], max_height)
    invariant best.size == by_height.size and are_in_place(best)
    invariant keeps_heights(by_height, best)
    invariant every below in 0..at { is_done(by_height, best, size, below, size.count) }

    base = slot else continue
    room = (max_height - base.height).units / size.thickness.units
    spec earlier = best
    for count in 1..min(size.count, room) + 1 {
      invariant are_sound(best, used + [size], max_height)
      invariant best.size == by_height.size and are_in_place(best)
      invariant keeps_heights(earlier, best)
      invariant every fewer in 0..count { is_topped(by_height, best, size, at, fewer) }

      height = base.height + size.thickness * count
      pieces = base.pieces + count

      // If the other sizes reach this height as cheaply, that stack is a better base from here up.
      if by_height[height.units] is some(other) and other.pieces <= pieces { break }
      if best[height.units] is some(known) and known.pieces <= pieces { continue }
      top = Spacers { thickness: size.thickness, count }
      best[height.units] = Stack { height, spacers: base.spacers + [top], pieces }
    }

    prove is_done(by_height, best, size, at, size.count)
  }

  prove every below in 0..by_height.size {
    every count in 0..=size.count { is_topped(by_height, best, size, below, count) }
  } by {
    all_are_topped(by_height, best, size, below)
  }

  best
}
