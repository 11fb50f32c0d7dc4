// The new version: tries the truck's parts on the frame, and keeps those that come nearest.
import ./geometry { Miss, hands_miss, picometres_per_tenth, saddle_miss }
import ./job { Job, Length, Mm, Offset, Post }
import ./rules { allows, allows_cockpit, allows_seat, steerer_holds }
import ./setup { Cockpit, Seat, Setup }
import ./stacks { Stack }
import ./verdict { is_match }

// No part moves both the hands and the saddle, so each half is chosen by itself.
pub fn nearest_setup(job: Job) -> Setup {
  claim allows(job, result)
  claim is_nearest(job, result)
  claim if is_match(job, result) returns false { has_no_match(job) }

  nearest = Setup { cockpit: nearest_cockpit(job), seat: nearest_seat(job) }
  prove every other: Setup {
    if allows(job, other)
        and is_match(job, other) returns true
        and is_match(job, nearest) returns found {
      found
    }
  } by {
    if other.cockpit is some(theirs) and nearest.cockpit is some(ours) {
      geometry.rounding_keeps_order(hands_miss(job, ours), hands_miss(job, theirs))
    }
  }

  nearest
}

// Neither half is left out if it can be fitted, and nothing that can be fitted comes nearer.
pub spec fn is_nearest(job: Job, setup: Setup) -> Bool {
  (every other: Cockpit {
    if allows_cockpit(job, other) and hands_miss(job, other) returns theirs {
      setup.cockpit is some(cockpit)
        and (if hands_miss(job, cockpit) returns ours { ours.squared() <= theirs.squared() })
    }
  })
    and (every other: Seat {
      if allows_seat(job, other) and saddle_miss(job, other) returns theirs {
        setup.seat is some(seat)
          and (if saddle_miss(job, seat) returns ours { ours.distance() <= theirs.distance() })
      }
    })
}

// No way of fitting the truck's parts is a match.
pub spec fn has_no_match(job: Job) -> Bool {
  every setup: Setup {
    if allows(job, setup) and is_match(job, setup) returns matches { not matches }
  }
}

pub spec fn has_no_cockpit(job: Job) -> Bool {
  every cockpit: Cockpit {
    if hands_miss(job, cockpit) returns _ { not allows_cockpit(job, cockpit) }
  }
}

pub spec fn has_no_seat(job: Job) -> Bool {
  every seat: Seat {
    if saddle_miss(job, seat) returns _ { not allows_seat(job, seat) }
  }
}

// A tie goes to the stem that's listed first, then to one that isn't flipped, then to a lower
// stack.
fn nearest_cockpit(job: Job) -> Cockpit? {
  claim if result is some(cockpit) { allows_cockpit(job, cockpit) }
  claim every other: Cockpit {
    if allows_cockpit(job, other) and hands_miss(job, other) returns miss {
      result is some(cockpit) and hands_miss(job, cockpit).squared() <= miss.squared()
    }
  }

  choices = stacks.buildable(job.truck.spacers, job.frame.max_spacer_height)

  // Only a stack's height moves the hands, so it's enough to try one stack of each height.
  prove every other: Cockpit {
    if allows_cockpit(job, other) {
      any stack in choices { stack.height == other.spacer_height }
    }
  } by {
    prove stacks.is_sound(
      Stack { height: other.spacer_height, spacers: other.spacers, pieces: 0 },
      job.truck.spacers,
      job.frame.max_spacer_height,
    )
  }

  var best: Cockpit? = none, best_squared: i128 = 0
  for at, stem in job.truck.stems {
    // Nothing that may be fitted with an earlier stem beats the best so far.
    invariant every other: Cockpit {
      if allows_cockpit(job, other)
          and job.truck.stems[..at].has(other.stem)
          and hands_miss(job, other) returns miss {
        best is not none and best_squared <= miss.squared()
      }
    }

    if stem.count == 0 { continue }
    for way, is_flipped in [false, true] {
      invariant every other: Cockpit {
        if allows_cockpit(job, other)
            and (job.truck.stems[..at].has(other.stem)
              or (other.stem == stem and (way == 2 or (way == 1 and not other.is_flipped))))
            and hands_miss(job, other) returns miss {
          best is not none and best_squared <= miss.squared()
        }
      }

      if is_flipped and not stem.can_flip { continue }
      spec had_one = best is not none
      spec to_beat = best_squared
      for tried, stack in choices {
        invariant if best is some(cockpit) { best_squared == hands_miss(job, cockpit).squared() }
        invariant if had_one { best is not none and best_squared <= to_beat }
        invariant every earlier in choices[..tried] {
          if steerer_holds(job.frame, stem, earlier.height) {
            best is not none
              and best_squared
                <= geometry.hands_at(job.frame, stem, is_flipped, earlier.height)
                  .miss(job.rider.hands)
                  .squared()
          }
        }

        if not steerer_holds(job.frame, stem, stack.height) { continue }
        hands = geometry.hands_at(job.frame, stem, is_flipped, stack.height)
        squared = hands.miss(job.rider.hands).squared()
        if best is none or squared < best_squared {
          best = Cockpit { stem, is_flipped, spacer_height: stack.height, spacers: stack.spacers }
          best_squared = squared
        }
      }
    }
  }

  best
}

// Several posts can often reach the target. Of those whose misses print alike, this takes the one
// that's clamped nearest the middle of the rails.
fn nearest_seat(job: Job) -> Seat? {
  claim if result is some(seat) { allows_seat(job, seat) }
  claim every other: Seat {
    if allows_seat(job, other) and saddle_miss(job, other) returns miss {
      result is some(seat) and saddle_miss(job, seat).distance() <= miss.distance()
    }
  }

  seats = job.truck.posts.filter_map(post => nearest_with(job, post))
  prove every other: Seat {
    if allows_seat(job, other) and saddle_miss(job, other) returns miss {
      any seat in seats { saddle_miss(job, seat).distance() <= miss.distance() }
    }
  } by {
    if nearest_with(job, other.post) is some(seat) {
      prove seats.has(seat)

      // Depths are compared by their exact misses, and posts by their printed ones.
      geometry.rounding_keeps_order(saddle_miss(job, seat), saddle_miss(job, other))
    }
  }

  seats.min_by(seat => seat_rank(job, seat))
}

fn seat_rank(job: Job, seat: Seat) -> (Int, Int) {
  (saddle_miss(job, seat).distance().units, seat.slide.units.abs())
}

// Tries each depth that both the post and the frame allow, a tenth of a millimetre apart.
fn nearest_with(job: Job, post: Post) -> Seat? {
  claim if result is some(seat) and job.truck.posts.has(post) { allows_seat(job, seat) }
  claim every other: Seat {
    if other.post == post and allows_seat(job, other) and saddle_miss(job, other) returns miss {
      result is some(seat) and saddle_miss(job, seat).squared() <= miss.squared()
    }
  }

  if post.count == 0 or post.diameter != job.frame.post_diameter { return none }
  depths = rules.allowed_depths(job.frame, post)
  var best: Seat? = none, best_squared: i128 = 0
  for tenths in depths.least.units..depths.most.units + 1 {
    invariant if best is some(seat) { best_squared == saddle_miss(job, seat).squared() }
    invariant every other: Seat {
      if other.post == post
          and allows_seat(job, other)
          and other.insertion.units < tenths
          and saddle_miss(job, other) returns miss {
        best is not none and best_squared <= miss.squared()
      }
    }

    insertion = Mm.units(tenths)
    centred = geometry.centred_saddle_at(job, post, insertion).miss(job.rider.saddle)
    slide = nearest_slide(centred, job.rider.rail_travel)
    nearest = geometry.saddle_at(job, post, insertion, slide).miss(job.rider.saddle)

    // No other slide comes nearer at this depth.
    prove every other: Seat {
      if other.post == post
          and allows_seat(job, other)
          and other.insertion == insertion
          and saddle_miss(job, other) returns miss {
        nearest.squared() <= miss.squared()
      }
    } by {
      geometry.less_forward_is_nearer(nearest, saddle_miss(job, other))
    }

    if best is none or nearest.squared() < best_squared {
      best = Seat { post, insertion, slide }
      best_squared = nearest.squared()
    }
  }

  best
}

// Slides the saddle toward its target, until it's there or the rails end.
fn nearest_slide(centred: Miss, rail_travel: Length) -> Offset {
  wanted = Mm.units((picometres_per_tenth / 2 - centred.forward).floor_div(picometres_per_tenth))
  wanted.clamp(-rail_travel, rail_travel)
}

// A cockpit whose spacers are still to be picked. Its stem is a position in the truck's list.
pub data Placement { stem: Int, is_flipped: Bool, spacer_height: Length }

// Returns all that put the hands within tolerance, ranked as nearest_cockpit ranks them.
pub fn matching_cockpits(job: Job) -> List<Placement> {
  choices = stacks.buildable(job.truck.spacers, job.frame.max_spacer_height)
  var matches = List<(i128, Placement)>()
  for at, stem in job.truck.stems {
    for is_flipped in [false, true] {
      if stem.count == 0 or (is_flipped and not stem.can_flip) { continue }
      for stack in choices {
        if not steerer_holds(job.frame, stem, stack.height) { continue }
        miss = geometry.hands_at(job.frame, stem, is_flipped, stack.height).miss(job.rider.hands)
        if miss.distance() > job.rider.hands.tolerance { continue }
        matches.push(
          (miss.squared(), Placement { stem: at, is_flipped, spacer_height: stack.height })
        )
      }
    }
  }

  matches.sort_by(found => found.0)
  matches.map(found => found.1)
}

// Returns the nearest seat with each post that puts the saddle within tolerance, ranked as
// nearest_seat ranks them. Each comes with its post's position in the truck's list.
pub fn matching_seats(job: Job) -> List<(Int, Seat)> {
  var matches = List<(Int, Seat)>()
  for at, post in job.truck.posts {
    seat = nearest_with(job, post) else continue
    if saddle_miss(job, seat).distance() <= job.rider.saddle.tolerance { matches.push((at, seat)) }
  }

  matches.sorted_by(found => seat_rank(job, found.1))
}
