// The heights that the truck's spacers can be stacked to.
import ./job { Length, Mm, Spacers }
import ./rules { are_among, number_of, total_tenths }

pub data Stack { height: Length, spacers: List<Spacers>, pieces: Int }

pub spec fn is_sound(stack: Stack, stock: [Spacers], max_height: Length) -> Bool {
  are_among(stack.spacers, stock)
    and total_tenths(stack.spacers) == stack.height.units
    and stack.height <= max_height
}

// Returns the stack with the fewest spacers for each height that can be built, lowest first.
// Taking the thickest spacer each time would miss some, as 6 mm from a 5 and two 3s.
pub fn buildable(stock: [Spacers], max_height: Length) -> List<Stack> {
  claim every stack in result { is_sound(stack, stock, max_height) }

  var by_height = List<Stack?>.filled(max_height.units + 1, none)
  by_height[0] = Stack { height: 0, spacers: [], pieces: 0 }
  for at, size in stock {
    by_height = with_size(by_height, stock[..at], size, max_height)
  }

  by_height.filter_map(stack => stack)
}

spec fn are_sound(by_height: [Stack?], stock: [Spacers], max_height: Length) -> Bool {
  every slot in by_height {
    if slot is some(stack) { is_sound(stack, stock, max_height) }
  }
}

// Tops each stack with each number of spacers of one more size. A stack's index is its height in
// tenths of a millimetre.
fn with_size(
  by_height: [Stack?],
  used: [Spacers],
  size: Spacers,
  max_height: Length,
) -> List<Stack?> {
  proved require are_sound(by_height, used, max_height)
  claim are_sound(result, used + [size], max_height)

  var best = copy by_height
  for slot in by_height {
    invariant are_sound(best, used + [size], max_height)

    base = slot else continue
    room = (max_height - base.height).units / size.thickness.units
    for count in 1..=min(size.count, room) {
      invariant are_sound(best, used + [size], max_height)

      height = base.height + size.thickness * count
      pieces = base.pieces + count

      // If the other sizes reach this height as cheaply, that stack is a better base from here up.
      if by_height[height.units] is some(other) and other.pieces <= pieces { break }
      if best[height.units] is some(known) and known.pieces <= pieces { continue }
      top = Spacers { thickness: size.thickness, count }
      best[height.units] = Stack { height, spacers: base.spacers + [top], pieces }
    }
  }

  best
}
