// What a setup has to obey before a mechanic may see it, whichever version proposed it.
import ./job { Frame, Job, Length, Mm, Post, Spacers, Stem, Thickness }
import ./setup { Cockpit, Seat, Setup }

pub spec fn number_of(spacers: [Spacers], thickness: Thickness) -> Int {
  spacers.sum(size => if size.thickness == thickness { size.count } else { 0 })
}

pub spec fn total_tenths(spacers: [Spacers]) -> Int {
  spacers.sum(size => size.thickness.units * size.count)
}

// A size may be on several lines of either list, so the lines are added up.
pub spec fn are_among(spacers: [Spacers], stock: [Spacers]) -> Bool {
  every size in spacers {
    number_of(spacers, size.thickness) <= number_of(stock, size.thickness)
  }
}

// A stem's top may be 3 mm above the steerer's, which leaves the usual gap under the top cap.
pub spec fn is_on_steerer(frame: Frame, cockpit: Cockpit) -> Bool {
  steerer = frame.steerer_length else return true
  frame.headset_cover + cockpit.spacer_height + cockpit.stem.clamp_height <= steerer + 3
}

pub spec fn allows_cockpit(job: Job, cockpit: Cockpit) -> Bool {
  job.truck.stems.has(cockpit.stem)
    and cockpit.stem.count >= 1
    and (cockpit.stem.can_flip or not cockpit.is_flipped)
    and are_among(cockpit.spacers, job.truck.spacers)
    and total_tenths(cockpit.spacers) == cockpit.spacer_height.units
    and cockpit.spacer_height <= job.frame.max_spacer_height
    and is_on_steerer(job.frame, cockpit)
}

pub spec fn allows_seat(job: Job, seat: Seat) -> Bool {
  job.truck.posts.has(seat.post)
    and seat.post.count >= 1
    and seat.post.diameter == job.frame.post_diameter
    and job.frame.min_insertion <= seat.insertion <= job.frame.max_insertion
    and seat.post.min_insertion <= seat.insertion <= seat.post.max_insertion
    and -job.rider.rail_travel <= seat.slide <= job.rider.rail_travel
}

pub spec fn allows(job: Job, setup: Setup) -> Bool {
  (if setup.cockpit is some(cockpit) { allows_cockpit(job, cockpit) } else { true })
    and (if setup.seat is some(seat) { allows_seat(job, seat) } else { true })
}

pub table Fault        | message: Str {
  stem_not_in_stock    | "its stem isn't in stock"
  stem_cannot_flip     | "its stem can't be flipped"
  spacers_not_in_stock | "its spacers aren't in stock"
  spacers_misstated    | "its spacers don't add up to the height that it states"
  spacers_too_tall     | "its spacers are over the frame's limit"
  stem_too_high        | "its stem is too high for the steerer"
  post_not_in_stock    | "its seat post isn't in stock"
  post_wrong_diameter  | "its seat post doesn't fit the frame"
  post_too_far_out     | "too little of its seat post is in the frame"
  post_too_far_in      | "too much of its seat post is in the frame"
  saddle_off_rails     | "its saddle is past the end of the rails"
}

// Returns the first rule that a setup breaks.
pub fn fault_in(job: Job, setup: Setup) -> Fault? {
  claim (result is none) == allows(job, setup)

  if setup.cockpit is some(cockpit) and cockpit_fault(job, cockpit) is some(fault) { return fault }
  seat_fault(job, try setup.seat)
}

fn cockpit_fault(job: Job, cockpit: Cockpit) -> Fault? {
  claim (result is none) == allows_cockpit(job, cockpit)

  Cockpit { stem, is_flipped, spacer_height, spacers } = cockpit
  if stem.count == 0 or not job.truck.stems.has(stem) { return :stem_not_in_stock }
  if is_flipped and not stem.can_flip { return :stem_cannot_flip }
  for size in spacers {
    if tally(spacers, size.thickness) > tally(job.truck.spacers, size.thickness) {
      return :spacers_not_in_stock
    }
  }

  if height_in_tenths(spacers) != spacer_height.units { return :spacers_misstated }
  if spacer_height > job.frame.max_spacer_height { return :spacers_too_tall }
  if not steerer_holds(job.frame, stem, spacer_height) { return :stem_too_high }
  none
}

const top_cap_gap: Length = 3

// If the frame doesn't give its steerer's length, it's left to the mechanic to check.
pub fn steerer_holds(frame: Frame, stem: Stem, spacer_height: Length) -> Bool {
  steerer = frame.steerer_length else return true
  steerer >= steerer_needed(frame, stem, spacer_height)
}

pub fn steerer_needed(frame: Frame, stem: Stem, spacer_height: Length) -> Mm {
  claim result >= 0
  claim every cockpit: Cockpit {
    if cockpit.stem == stem and cockpit.spacer_height == spacer_height {
      every length: Length {
        is_on_steerer(Frame { ..frame, steerer_length: length }, cockpit) == (length >= result)
      }
    }
  }

  max(frame.headset_cover + spacer_height + stem.clamp_height - top_cap_gap, 0)
}

// A count has no upper limit, so the sum may not fit an Int.
pub fn tally(spacers: [Spacers], thickness: Thickness) -> i128 {
  claim result == number_of(spacers, thickness)

  spacers.sum(size => i128(if size.thickness == thickness { size.count } else { 0 }))
}

// This may not fit an Int either.
pub fn height_in_tenths(spacers: [Spacers]) -> i128 {
  claim result == total_tenths(spacers)

  spacers.sum(size => i128(size.thickness.units) * size.count)
}

// The depths that both a frame and a post allow. There are none if `least` is above `most`.
pub data Depths { least: Length, most: Length }

pub fn allowed_depths(frame: Frame, post: Post) -> Depths {
  Depths {
    least: max(frame.min_insertion, post.min_insertion),
    most: min(frame.max_insertion, post.max_insertion),
  }
}

pub fn seat_fault(job: Job, seat: Seat) -> Fault? {
  claim (result is none) == allows_seat(job, seat)

  Seat { post, insertion, slide } = seat
  if post.count == 0 or not job.truck.posts.has(post) { return :post_not_in_stock }
  if post.diameter != job.frame.post_diameter { return :post_wrong_diameter }
  depths = allowed_depths(job.frame, post)
  if insertion < depths.least { return :post_too_far_out }
  if insertion > depths.most { return :post_too_far_in }
  if slide.abs() > job.rider.rail_travel { return :saddle_off_rails }
  none
}
