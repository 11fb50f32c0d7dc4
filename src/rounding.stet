// Gives a chosen setup's depth and slide in whole millimetres. It never changes a part.
import ./geometry
import ./job { Job, Length, Mm, Offset }
import ./rules { allows, allows_seat }
import ./setup { Seat, Setup }
import ./verdict { is_match, is_saddle_within }

pub spec fn has_same_parts(a: Setup, b: Setup) -> Bool {
  a.cockpit == b.cockpit and a.seat?.post == b.seat?.post
}

// This is the one rule for both columns and every bike of a team. It never looks at the hands.
pub fn in_whole_mm(job: Job, take setup: Setup) -> Setup {
  claim has_same_parts(result, setup)
  claim if allows(job, setup) { allows(job, result) }
  claim if is_match(job, setup) { is_match(job, result) }
  claim if is_saddle_within(job, setup.seat) { is_saddle_within(job, result.seat) }
  claim if setup.seat is some(exact) { result.seat == keeping_tolerance(job, exact) }

  exact = setup.seat else return setup
  Setup { ..setup, seat: keeping_tolerance(job, exact) }
}

// Each figure goes to the nearest whole millimetre that its limits allow.
fn nearest(job: Job, exact: Seat) -> Seat {
  claim result.post == exact.post
  claim if allows_seat(job, exact) {
    allows_seat(job, result)
      and is_nearest_depth(job, exact, result.insertion)
      and is_nearest_slide(job, exact, result.slide)
  }

  Seat {
    ..exact,
    insertion: whole_depth(job, exact),
    slide: whole_slide(exact.slide, job.rider.rail_travel),
  }
}

spec fn is_whole(length: Mm) -> Bool { length.units % 10 == 0 }

// If any whole depth is allowed, this is one. No other is nearer, or as near and deeper.
spec fn is_nearest_depth(job: Job, exact: Seat, depth: Length) -> Bool {
  moved = (depth.units - exact.insertion.units).abs()
  (is_whole(depth) or moved == 0) and every other: Length {
    if is_whole(other) and allows_seat(job, Seat { ..exact, insertion: other }) {
      gap = (other.units - exact.insertion.units).abs()
      is_whole(depth) and (moved < gap or (moved == gap and depth >= other))
    }
  }
}

// It's whole, and no other that's allowed is nearer, or as near and closer to the rails' middle.
spec fn is_nearest_slide(job: Job, exact: Seat, slide: Offset) -> Bool {
  moved = (slide.units - exact.slide.units).abs()
  is_whole(slide) and every other: Offset {
    if is_whole(other) and allows_seat(job, Seat { ..exact, slide: other }) {
      gap = (other.units - exact.slide.units).abs()
      moved < gap or (moved == gap and slide.abs() <= other.abs())
    }
  }
}

// The limits may be so close together that no whole depth lies between them.
fn whole_depth(job: Job, seat: Seat) -> Length {
  depths = rules.allowed_depths(job.frame, seat.post)
  least = depths.least.to_int(:ceiling)
  most = depths.most.to_int(:floor)
  if least > most { return seat.insertion }
  Mm(seat.insertion.to_int(:half_up).clamp(least, most))
}

fn whole_slide(slide: Offset, rail_travel: Length) -> Offset {
  most = rail_travel.to_int(:floor)
  Mm(slide.to_int(:half_down).clamp(-most, most))
}

// Rounds as `nearest` does, unless that would take the saddle out of its tolerance. Then either
// figure may go the other way, or at worst stay in tenths.
fn keeping_tolerance(job: Job, exact: Seat) -> Seat {
  claim result.post == exact.post
  claim if allows_seat(job, exact) { allows_seat(job, result) }
  claim if is_saddle_within(job, exact) { is_saddle_within(job, result) }
  claim if is_saddle_within(job, nearest(job, exact)) or not is_saddle_within(job, exact) {
    result == nearest(job, exact)
  }

  rounded = nearest(job, exact)
  if is_saddle_within(job, rounded) or not is_saddle_within(job, exact) { return rounded }

  var best = copy exact
  for insertion in ways_to_give(exact.insertion) {
    for slide in ways_to_give(exact.slide) {
      seat = Seat { ..exact, insertion, slide }
      if rules.seat_fault(job, seat) is not none or not is_saddle_within(job, seat) { continue }
      if rank(job, seat) < rank(job, best) { best = seat }
    }
  }

  best
}

fn ways_to_give(length: Mm) -> [Mm; 3] {
  [Mm(length.to_int(:floor)), Mm(length.to_int(:ceiling)), length]
}

fn rank(job: Job, seat: Seat) -> (Int, i128) {
  in_tenths = [seat.insertion.units, seat.slide.units].count(tenths => tenths % 10 != 0)
  (in_tenths, geometry.saddle_miss(job, seat).squared())
}
