// The new version: tries the truck's parts on the frame, and keeps those that come nearest.
part proofs/search

import ./geometry { Miss, hands_miss, picometres_per_tenth, saddle_miss }
import ./job { Job, Length, Mm, Offset, Post, Spacers, Stem, Truck }
import ./rules { allows, allows_cockpit, allows_seat, steerer_holds }
import ./setup { Cockpit, Seat, Setup }
import ./stacks { Stack }
import ./verdict { is_match, tolerates }

// No part moves both the hands and the saddle, so each half is chosen by itself.
pub fn nearest_setup(job: Job) -> Setup {
  claim allows(job, result)
  claim is_nearest(job, result)
  claim if is_match(job, result) returns false { has_no_match(job) }

  nearest = Setup { cockpit: nearest_cockpit(job), seat: nearest_seat(job) }
  prove every other: Setup {
    if allows(job, other)
        and is_match(job, other) returns true
        and is_match(job, nearest) returns found {
      found
    }
  } by {
    // Seats are compared by their printed misses, which a tolerance agrees with.
    if other.seat is some(theirs) and nearest.seat is some(ours) {
      verdict.agrees_with_printed_distance(job.rider.saddle, saddle_miss(job, theirs))
      verdict.agrees_with_printed_distance(job.rider.saddle, saddle_miss(job, ours))
    }
  }

  nearest
}

// Neither half is left out if it can be fitted, and nothing that can be fitted comes nearer.
pub spec fn is_nearest(job: Job, setup: Setup) -> Bool {
  (every other: Cockpit {
    if allows_cockpit(job, other) and hands_miss(job, other) returns theirs {
      setup.cockpit is some(cockpit)
        and (if hands_miss(job, cockpit) returns ours { ours.squared() <= theirs.squared() })
    }
  })
    and (every other: Seat {
      if allows_seat(job, other) and saddle_miss(job, other) returns theirs {
        setup.seat is some(seat)
          and (if saddle_miss(job, seat) returns ours { ours.distance() <= theirs.distance() })
      }
    })
}

// No way of fitting the truck's parts is a match.
pub spec fn has_no_match(job: Job) -> Bool {
  every setup: Setup {
    if allows(job, setup) and is_match(job, setup) returns matches { not matches }
  }
}

pub spec fn has_no_cockpit(job: Job) -> Bool {
  every cockpit: Cockpit {
    if hands_miss(job, cockpit) returns _ { not allows_cockpit(job, cockpit) }
  }
}

pub spec fn has_no_seat(job: Job) -> Bool {
  every seat: Seat {
    if saddle_miss(job, seat) returns _ { not allows_seat(job, seat) }
  }
}

// A cockpit whose spacers are still to be picked. Its stem is a position in the truck's list.
pub data StemPlacement { stem: Int, is_flipped: Bool, spacer_height: Length, squared_miss: i128 }

pub fn StemPlacement.cockpit(self, truck: Truck, take spacers: List<Spacers>) -> Cockpit {
  Cockpit {
    stem: truck.stems[@stem],
    is_flipped: @is_flipped,
    spacer_height: @spacer_height,
    spacers,
  }
}

// The nearest comes first. A tie goes to the stem that's listed first, then to one that isn't
// flipped, then to a lower stack.
fn StemPlacement.rank(self) -> (i128, Int, Bool, Int) {
  (@squared_miss, @stem, @is_flipped, @spacer_height.units)
}

// Returns each way that the stem at `at` may be fitted on one of these stacks, if its squared miss
// `is_wanted`. Listing every way for a whole truck would be slow, and could fill the memory.
fn stem_placements(
  job: Job,
  at: Int,
  choices: [Stack],
  is_wanted: fn(i128) -> Bool,
) -> List<StemPlacement> {
  require 0 <= at < job.truck.stems.size
  claim every placement in result { is_placed(job, placement, choices) }
  claim every other: Cockpit {
    if allows_cockpit(job, other)
        and other.stem == job.truck.stems[at]
        and (any stack in choices { stack.height == other.spacer_height })
        and hands_miss(job, other) returns miss
        and is_wanted(miss.squared()) {
      any placement in result { placement.squared_miss == miss.squared() }
    }
  }

  stem = job.truck.stems[at]
  var placements = List<StemPlacement>()
  for way, is_flipped in [false, true] {
    invariant every other: Cockpit {
      if allows_cockpit(job, other)
          and other.stem == stem
          and (way == 2 or (way == 1 and not other.is_flipped))
          and (any stack in choices { stack.height == other.spacer_height })
          and hands_miss(job, other) returns miss
          and is_wanted(miss.squared()) {
        any placement in placements { placement.squared_miss == miss.squared() }
      }
    }

    if stem.count == 0 or (is_flipped and not stem.can_flip) { continue }
    spec before = placements
    for tried, stack in choices {
      invariant every placement in before { placements.has(placement) }
      invariant every earlier in choices[..tried] {
        if steerer_holds(job.frame, stem, earlier.height)
            and squared_hands_miss(job, stem, is_flipped, earlier.height) returns squared
            and is_wanted(squared) {
          any placement in placements { placement.squared_miss == squared }
        }
      }

      if not steerer_holds(job.frame, stem, stack.height) { continue }
      squared_miss = squared_hands_miss(job, stem, is_flipped, stack.height)
      if not is_wanted(squared_miss) { continue }
      placements.push(StemPlacement {
        stem: at,
        is_flipped,
        spacer_height: stack.height,
        squared_miss,
      })
    }
  }

  placements
}

fn squared_hands_miss(job: Job, stem: Stem, is_flipped: Bool, spacer_height: Length) -> i128 {
  geometry.hands_at(job.frame, stem, is_flipped, spacer_height).miss(job.rider.hands).squared()
}

// Returns all that put the hands within tolerance, best first.
pub fn matching_cockpits(job: Job) -> List<StemPlacement> {
  choices = stacks.buildable(job.truck.spacers, job.frame.max_spacer_height)
  var matches = List<StemPlacement>()
  for at in 0..job.truck.stems.size {
    matches += stem_placements(job, at, choices, squared => tolerates(job.rider.hands, squared))
  }

  // They were listed by stem, then unflipped first, then lowest first, and the sort is stable. So
  // this puts them in order of rank, and is quicker than comparing whole ranks.
  matches.sort_by(one => one.squared_miss)
  matches
}

fn nearest_cockpit(job: Job) -> Cockpit? {
  claim if result is some(cockpit) { allows_cockpit(job, cockpit) }
  claim every other: Cockpit {
    if allows_cockpit(job, other) and hands_miss(job, other) returns miss {
      result is some(cockpit) and hands_miss(job, cockpit).squared() <= miss.squared()
    }
  }

  choices = stacks.buildable(job.truck.spacers, job.frame.max_spacer_height)

  // Only a stack's height moves the hands, so it's enough to try one stack of each height.
  prove every other: Cockpit {
    if allows_cockpit(job, other) {
      any stack in choices { stack.height == other.spacer_height }
    }
  } by {
    prove stacks.is_sound(
      Stack { height: other.spacer_height, spacers: other.spacers, pieces: 0 },
      job.truck.spacers,
      job.frame.max_spacer_height,
    )
  }

  var best: StemPlacement? = none
  for at in 0..job.truck.stems.size {
    invariant if best is some(known) { is_placed(job, known, choices) }

    // Nothing that may be fitted with an earlier stem beats the best so far.
    invariant every other: Cockpit {
      if allows_cockpit(job, other)
          and job.truck.stems[..at].has(other.stem)
          and hands_miss(job, other) returns miss {
        best is some(known) and known.squared_miss <= miss.squared()
      }
    }

    to_beat = best?.squared_miss else i128.max_value()
    rivals = stem_placements(job, at, choices, squared => squared <= to_beat)
    rival = rivals.min_by(one => one.rank()) else continue
    if best is some(known) and known.rank() <= rival.rank() { continue }
    best = rival
  }

  chosen = try best
  stack = choices.first_where(one => one.height == chosen.spacer_height)
    else panic("a stem is placed on one of the stacks")
  chosen.cockpit(job.truck, stack.spacers)
}

// A seat whose post is a position in the truck's list.
pub data PostPlacement { post: Int, insertion: Length, slide: Offset, miss: Miss }

pub fn PostPlacement.seat(self, truck: Truck) -> Seat {
  Seat { post: truck.posts[@post], insertion: @insertion, slide: @slide }
}

// Several posts can often reach the target. Of those whose misses print alike, the one that's
// clamped nearest the middle of the rails comes first, and then the one that's listed first.
fn PostPlacement.rank(self) -> (Int, Int, Int) {
  (@miss.distance().units, @slide.units.abs(), @post)
}

// Returns the nearest setting of each post that may be fitted.
fn post_placements(job: Job) -> List<PostPlacement> {
  claim every placement in result { is_seated(job, placement) }
  claim every other: Seat {
    if allows_seat(job, other) and saddle_miss(job, other) returns miss {
      any placement in result { placement.miss.squared() <= miss.squared() }
    }
  }

  var placements = List<PostPlacement>()
  for at, post in job.truck.posts {
    seat = nearest_with(job, post) else continue
    miss = saddle_miss(job, seat)
    placements.push(PostPlacement { post: at, insertion: seat.insertion, slide: seat.slide, miss })
  }

  placements
}

// Returns those that put the saddle within tolerance, best first.
pub fn matching_seats(job: Job) -> List<PostPlacement> {
  post_placements(job)
    .filter(one => tolerates(job.rider.saddle, one.miss.squared()))
    .sorted_by(one => one.rank())
}

fn nearest_seat(job: Job) -> Seat? {
  claim if result is some(seat) { allows_seat(job, seat) }
  claim every other: Seat {
    if allows_seat(job, other) and saddle_miss(job, other) returns miss {
      result is some(seat) and saddle_miss(job, seat).distance() <= miss.distance()
    }
  }

  placements = post_placements(job)

  // Depths are compared by their exact misses, and posts by their printed ones.
  prove every placement in placements {
    every miss: Miss {
      if placement.miss.squared() <= miss.squared() { placement.miss.distance() <= miss.distance() }
    }
  } by {
    geometry.rounding_keeps_order(placement.miss, miss)  // Both are rounded up alike.
  }

  nearest = try placements.min_by(one => one.rank())
  nearest.seat(job.truck)
}

// Tries each depth that both the post and the frame allow, a tenth of a millimetre apart.
fn nearest_with(job: Job, post: Post) -> Seat? {
  claim if result is some(seat) { seat.post == post }
  claim if result is some(seat) and job.truck.posts.has(post) { allows_seat(job, seat) }
  claim every other: Seat {
    if other.post == post and allows_seat(job, other) and saddle_miss(job, other) returns miss {
      result is some(seat) and saddle_miss(job, seat).squared() <= miss.squared()
    }
  }

  if post.count == 0 or post.diameter != job.frame.post_diameter { return none }
  depths = rules.allowed_depths(job.frame, post)
  var best: Seat? = none, best_squared: i128 = 0
  for tenths in depths.least.units..depths.most.units + 1 {
    invariant if best is some(seat) { best_squared == saddle_miss(job, seat).squared() }
    invariant every other: Seat {
      if other.post == post
          and allows_seat(job, other)
          and other.insertion.units < tenths
          and saddle_miss(job, other) returns miss {
        best is not none and best_squared <= miss.squared()
      }
    }

    insertion = Mm.units(tenths)
    centred = geometry.centred_saddle_at(job, post, insertion).miss(job.rider.saddle)
    slide = nearest_slide(centred, job.rider.rail_travel)
    nearest = geometry.saddle_at(job, post, insertion, slide).miss(job.rider.saddle)

    // No other slide comes nearer at this depth.
    prove every other: Seat {
      if other.post == post
          and allows_seat(job, other)
          and other.insertion == insertion
          and saddle_miss(job, other) returns miss {
        nearest.squared() <= miss.squared()
      }
    } by {
      geometry.less_forward_is_nearer(nearest, saddle_miss(job, other))
    }

    if best is none or nearest.squared() < best_squared {
      best = Seat { post, insertion, slide }
      best_squared = nearest.squared()
    }
  }

  best
}

// Slides the saddle toward its target, until it's there or the rails end.
fn nearest_slide(centred: Miss, rail_travel: Length) -> Offset {
  wanted = Mm.units((picometres_per_tenth / 2 - centred.forward).floor_div(picometres_per_tenth))
  wanted.clamp(-rail_travel, rail_travel)
}
