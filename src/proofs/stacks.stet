// Why no height that the stock can make is left out.
part of stacks

// Whether some of the stock's spacers add up to this many tenths of a millimetre.
spec fn can_make(stock: [Spacers], tenths: Int) -> Bool {
  claim if result { tenths >= 0 }

  size = stock.last() else return tenths == 0
  any count in 0..=size.count {
    can_make(stock[..stock.size - 1], tenths - size.thickness.units * count)
  }
}

// The last line of the stock supplies as much of its size as it can, and the others the rest.
proof fn any_handful_can_be_made(spacers: [Spacers], stock: [Spacers]) {
  require are_among(spacers, stock), total_tenths(spacers) <= 20_000
  claim can_make(stock, total_tenths(spacers))
  decreases stock.size

  if stock.last() is some(size) {
    earlier = stock[..stock.size - 1]
    needed = number_of(spacers, size.thickness)
    supplied = min(needed, size.count)
    others = spacers.filter(other => other.thickness != size.thickness)
    split_by_size(spacers, size.thickness)
    prove 0 <= needed <= 20_000
    rest = others + [Spacers { thickness: size.thickness, count: needed - supplied }]
    prove every thickness: Thickness {
      number_of(rest, thickness) <= number_of(earlier, thickness)
    } by {
      within_stock(spacers, stock, thickness)
      prove number_of(rest, thickness)
        == number_of(spacers, thickness) - if thickness == size.thickness { supplied } else { 0 }
    }

    any_handful_can_be_made(rest, earlier)
    with_last_line(stock, total_tenths(spacers), supplied)
  }
}

proof fn with_last_line(stock: [Spacers], tenths: Int, count: Int) {
  require stock.last() is some(size)
    and 0 <= count <= size.count
    and can_make(stock[..stock.size - 1], tenths - size.thickness.units * count)
  claim can_make(stock, tenths)
}

proof fn within_stock(spacers: [Spacers], stock: [Spacers], thickness: Thickness) {
  require are_among(spacers, stock)
  claim number_of(spacers, thickness) <= number_of(stock, thickness)
}

proof fn split_by_size(spacers: [Spacers], thickness: Thickness) {
  claim total_tenths(spacers)
    == total_tenths(spacers.filter(size => size.thickness != thickness))
      + thickness.units * number_of(spacers, thickness)
}

spec fn are_in_place(by_height: [Stack?]) -> Bool {
  every tenths, slot in by_height {
    if slot is some(stack) { stack.height.units == tenths }
  }
}

spec fn has_height(by_height: [Stack?], tenths: Int) -> Bool {
  0 <= tenths < by_height.size and by_height[tenths] is not none
}

spec fn keeps_heights(before: [Stack?], after: [Stack?]) -> Bool {
  every tenths in 0..before.size {
    if has_height(before, tenths) { has_height(after, tenths) }
  }
}

spec fn raised(below: Int, size: Spacers, count: Int) -> Int {
  below + size.thickness.units * count
}

// If there's a stack at `below`, the height with `count` more spacers is in `best`, or is too tall.
spec fn is_topped(bases: [Stack?], best: [Stack?], size: Spacers, below: Int, count: Int) -> Bool {
  if has_height(bases, below) and raised(below, size, count) < bases.size {
    has_height(best, raised(below, size, count))
  } else {
    true
  }
}

// Each height above a base is either filled in, or left to a higher base on the way to it.
spec fn is_done(bases: [Stack?], best: [Stack?], size: Spacers, below: Int, most: Int) -> Bool {
  every count in 0..=most {
    is_topped(bases, best, size, below, count)
      or any step in 1..=count { has_height(bases, raised(below, size, step)) }
  }
}

proof fn all_are_topped(bases: [Stack?], best: [Stack?], size: Spacers, below: Int) {
  require every base in 0..bases.size { is_done(bases, best, size, base, size.count) }
  require 0 <= below < bases.size
  claim every count in 0..=size.count { is_topped(bases, best, size, below, count) }
  decreases bases.size - below

  prove every count in 0..=size.count {
    every step in 1..=count {
      if has_height(bases, raised(below, size, step)) { is_topped(bases, best, size, below, count) }
    }
  } by {
    if has_height(bases, raised(below, size, step)) {
      all_are_topped(bases, best, size, raised(below, size, step))
      prove is_topped(bases, best, size, raised(below, size, step), count - step)
    }
  }
}
