// Whether a setup is the rider's position.
import ./geometry { Miss, Point, hands_at, picometres_per_tenth, saddle_at }
import ./job { Job, Target }
import ./setup { Seat, Setup }

// This is in picometres, and has no square root or rounding of its own.
spec fn is_within(point: Point, target: Target) -> Bool {
  forward = point.x - target.x.units * 100_000_000
  up = point.y - target.y.units * 100_000_000
  radius = target.tolerance.units * 100_000_000
  forward * forward + up * up <= radius * radius
}

// The miss is in square picometres, as Miss.squared gives it.
pub fn tolerates(target: Target, squared_miss: i128) -> Bool {
  radius = i128(target.tolerance.units * picometres_per_tenth)
  squared_miss <= radius * radius
}

pub proof fn agrees_with_printed_distance(target: Target, miss: Miss) {
  claim tolerates(target, miss.squared()) == (miss.distance() <= target.tolerance)

  // A tolerance is a whole number of tenths, so rounding a miss up to one can't take it over.
  geometry.rounding_keeps_limit(miss, target.tolerance)
}

pub fn is_match(job: Job, setup: Setup) -> Bool {
  claim result
    == (setup.cockpit is some(cockpit)
      and setup.seat is some(seat)
      and is_within(
        hands_at(job.frame, cockpit.stem, cockpit.is_flipped, cockpit.spacer_height),
        job.rider.hands,
      )
      and is_within(saddle_at(job, seat.post, seat.insertion, seat.slide), job.rider.saddle))

  cockpit = setup.cockpit else return false
  tolerates(job.rider.hands, geometry.hands_miss(job, cockpit).squared())
    and is_saddle_within(job, setup.seat)
}

pub fn is_saddle_within(job: Job, fitted: Seat?) -> Bool {
  claim result
    == (fitted is some(seat)
      and is_within(saddle_at(job, seat.post, seat.insertion, seat.slide), job.rider.saddle))

  seat = fitted else return false
  tolerates(job.rider.saddle, geometry.saddle_miss(job, seat).squared())
}
