// The new version: tries the truck's parts on the frame, and keeps those that come nearest.
import ./geometry { microns_per_tenth }
import ./job { Job, Length, Mm, Offset, Post }
import ./rules { allows, allows_cockpit, allows_seat }
import ./setup { Cockpit, Seat, Setup }
import ./stacks

// No part moves both the hands and the saddle, so each half is chosen by itself.
pub fn nearest_setup(job: Job) -> Setup {
  claim allows(job, result)

  Setup { cockpit: nearest_cockpit(job), seat: nearest_seat(job) }
}

// A tie goes to the stem that's listed first, then to one that isn't flipped, then to a lower
// stack.
fn nearest_cockpit(job: Job) -> Cockpit? {
  claim if result is some(cockpit) { allows_cockpit(job, cockpit) }

  choices = stacks.buildable(job.truck.spacers, job.frame.max_spacer_height)
  var best: Cockpit? = none, best_squared = 0
  for stem in job.truck.stems {
    if stem.count == 0 { continue }
    for is_flipped in [false, true] {
      if is_flipped and not stem.can_flip { continue }
      for stack in choices {
        hands = geometry.hands_at(job.frame, stem, is_flipped, stack.height)
        squared = hands.miss(job.rider.hands).squared()
        if best is none or squared < best_squared {
          best = Cockpit { stem, is_flipped, spacer_height: stack.height, spacers: stack.spacers }
          best_squared = squared
        }
      }
    }
  }

  best
}

// Several posts can often reach the target. Of those whose misses print alike, this takes the one
// that's clamped nearest the middle of the rails.
fn nearest_seat(job: Job) -> Seat? {
  claim if result is some(seat) { allows_seat(job, seat) }

  seats = job.truck.posts.filter_map(post => nearest_with(job, post))
  seats.min_by(seat => (geometry.saddle_miss(job, seat).distance().units, seat.slide.units.abs()))
}

// Tries each depth that both the post and the frame allow, a tenth of a millimetre apart.
fn nearest_with(job: Job, post: Post) -> Seat? {
  claim if result is some(seat) and job.truck.posts.has(post) { allows_seat(job, seat) }

  if post.count == 0 or post.diameter != job.frame.post_diameter { return none }
  least = max(job.frame.min_insertion, post.min_insertion)
  most = min(job.frame.max_insertion, post.max_insertion)
  var best: Seat? = none, best_squared = 0
  for tenths in least.units..=most.units {
    insertion = Mm.units(tenths)
    slide = nearest_slide(job, post, insertion)
    squared = geometry.saddle_at(job, post, insertion, slide).miss(job.rider.saddle).squared()
    if best is none or squared < best_squared {
      best = Seat { post, insertion, slide }
      best_squared = squared
    }
  }

  best
}

// Slides the saddle toward its target, until it's there or the rails end.
fn nearest_slide(job: Job, post: Post, insertion: Length) -> Offset {
  centred = geometry.saddle_at(job, post, insertion, 0).miss(job.rider.saddle)
  wanted = Mm.units((microns_per_tenth / 2 - centred.forward).floor_div(microns_per_tenth))
  wanted.clamp(-job.rider.rail_travel, job.rider.rail_travel)
}
