// The spacers that are left while sharing.stet searches, and the easier piles that it tries.
import ./job { Count, Mm, Spacers, Thickness }
import ./rules { height_in_tenths }

pub type Pile { bins: List<Bin> }  // each size once, thickest first

pub Pile is Equal

// A bin with no limit stays the same whatever is taken from it.
data Bin { thickness: Thickness, limit: Count? }

// No team could use up the largest count, so from there on there's no limit.
fn limit_of(count: i128) -> Count? {
  if count < Int.max_value() { Int(count) } else { none }
}

fn Bin.spacers(self) -> Spacers {
  Spacers { thickness: @thickness, count: @limit else Int.max_value() }
}

// The spacers have each size once, in any order.
pub fn Pile.of(spacers: [Spacers]) -> Pile {
  bins = spacers.map(size => Bin { thickness: size.thickness, limit: limit_of(size.count) })
  Pile { bins: bins.sorted_by(bin => -bin.thickness.units) }
}

pub fn Pile.spacers(self) -> List<Spacers> { @bins.map(bin => bin.spacers()) }

pub fn Pile.without(self, handful: [Spacers]) -> Pile {
  var bins = copy @bins
  for taken in handful {
    edit bin = bins.first_where(one => one.thickness == taken.thickness)
      else panic("a handful comes from its pile")
    if bin.limit is some(count) { bin.limit = count - taken.count }
  }

  Pile { bins }
}

// Slices the two thinnest sizes into one that divides both. The slices can make any height that
// those could, but in only one way.
pub fn Pile.with_thinnest_merged(self) -> Pile? {
  [.., thin, thinnest] = @bins else return none
  tenths = thin.thickness.units.gcd(thinnest.thickness.units)
  limit = limit_of(height_in_tenths([thin.spacers(), thinnest.spacers()]) / tenths)
  Pile { bins: @bins[..@bins.size - 2] + [Bin { thickness: Mm.units(tenths), limit }] }
}

// Lifts the largest limit. Piles that differ only in how many of that size are left become one.
pub fn Pile.with_commonest_unlimited(self) -> Pile? {
  commonest = try @bins.find_max_by(bin => bin.limit else 0)
  if @bins[commonest].limit is none | some(0) { return none }
  var bins = copy @bins
  bins[commonest].limit = none
  Pile { bins }
}
