// A set of a team's bikes, each known by its position in a list.

// It has a bit for each bike, so the sets of n bikes can index a table of 2^n entries.
pub type BikeSet { pub readonly bits: Int }

pub BikeSet is Equal

pub fn BikeSet.empty() -> BikeSet { BikeSet { bits: 0 } }
pub fn BikeSet.all(bikes: Int) -> BikeSet { BikeSet { bits: (1 << bikes) - 1 } }

// Returns every set that can be made of this many bikes, in the order of their bits.
pub fn every_set(bikes: Int) -> List<BikeSet> {
  List.filled_by(1 << bikes, bits => BikeSet { bits })
}

pub fn BikeSet.is_empty(self) -> Bool { @bits == 0 }
pub fn BikeSet.has(self, bike: Int) -> Bool { (@bits & (1 << bike)) != 0 }
pub fn BikeSet.overlaps(self, other: BikeSet) -> Bool { (@bits & other.bits) != 0 }
pub fn BikeSet.plus(self, bike: Int) -> BikeSet { BikeSet { bits: @bits | (1 << bike) } }
pub fn BikeSet.without(self, bike: Int) -> BikeSet { BikeSet { bits: @bits & ~(1 << bike) } }
