// Whether a setup is the rider's position.
import ./geometry { Point, hands_at, saddle_at }
import ./job { Job, Target }
import ./setup { Seat, Setup }

// This is in picometres, and has no square root or rounding of its own.
spec fn is_within(point: Point, target: Target) -> Bool {
  forward = point.x - target.x.units * 100_000_000
  up = point.y - target.y.units * 100_000_000
  radius = target.tolerance.units * 100_000_000
  forward * forward + up * up <= radius * radius
}

// It goes by the same distances that are printed, so the verdict and the numbers can't disagree.
pub fn is_match(job: Job, setup: Setup) -> Bool {
  claim result
    == (setup.cockpit is some(cockpit)
      and setup.seat is some(seat)
      and is_within(
        hands_at(job.frame, cockpit.stem, cockpit.is_flipped, cockpit.spacer_height),
        job.rider.hands,
      )
      and is_within(saddle_at(job, seat.post, seat.insertion, seat.slide), job.rider.saddle))

  cockpit = setup.cockpit else return false
  proof geometry.rounding_keeps_limit(geometry.hands_miss(job, cockpit), job.rider.hands.tolerance)
  geometry.hands_miss(job, cockpit).distance() <= job.rider.hands.tolerance
    and is_saddle_within(job, setup.seat)
}

pub fn is_saddle_within(job: Job, fitted: Seat?) -> Bool {
  claim result
    == (fitted is some(seat)
      and is_within(saddle_at(job, seat.post, seat.insertion, seat.slide), job.rider.saddle))

  seat = fitted else return false
  proof geometry.rounding_keeps_limit(geometry.saddle_miss(job, seat), job.rider.saddle.tolerance)
  geometry.saddle_miss(job, seat).distance() <= job.rider.saddle.tolerance
}
