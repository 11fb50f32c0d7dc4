// Sets up several bikes from one truck.
import ./gaps { Gaps }
import ./job { Frame, Job, Rider, Truck }
import ./rounding { has_same_parts }
import ./rules { allows }
import ./search { PostPlacement, StemPlacement }
import ./setup { Setup }
import ./sharing { Need, Supply, Way }
import ./stock { Line, Part, Stock, in_setup, in_truck, listed }
import ./verdict { is_match, is_saddle_within }

pub const max_bikes = 8

pub data Bike { rider: Rider, frame: Frame }
pub type Bikes = List<Bike> where it.size <= max_bikes  // most important first

pub fn Bike.job(self, truck: Truck) -> Job { Job { rider: @rider, frame: @frame, truck } }

pub data Outcome {
  job: Job,  // Its truck holds what was left when this bike's turn came.
  setup: Setup,
  gaps: Gaps = Gaps {},
  lost_match: Bool = false,  // It's no match, but would be one with the truck to itself.
}

pub type Plan { pub readonly outcomes: List<Outcome>, pub readonly to_take: List<Line> }

spec fn used(outcomes: [Outcome], part: Part) -> Int {
  outcomes.sum(outcome => in_setup(outcome.setup, part))
}

pub fn Plan.of(bikes: Bikes, truck: Truck) -> Plan {
  claim every part: Part { used(result.outcomes, part) <= in_truck(truck, part) }
  claim every part: Part { listed(result.to_take, part) == used(result.outcomes, part) }
  claim result.outcomes.size == bikes.size
  claim every at, outcome in result.outcomes {
    outcome.job.rider == bikes[at].rider
      and outcome.job.frame == bikes[at].frame
      and allows(outcome.job, outcome.setup)
  }

  nothing = Setup { cockpit: none, seat: none }
  whole = Stock.of(truck)
  var left = copy whole
  var outcomes = bikes.map(bike => Outcome { job: bike.job(truck), setup: nothing })

  matched = bikes_to_match(bikes, whole.truck())
  for at, bike in bikes {
    invariant every part: Part { used(outcomes, part) == whole.count(part) - left.count(part) }
    invariant every other, outcome in outcomes {
      if other >= at or matched[other] is none { outcome.setup == nothing }
    }

    candidate = matched[at] else continue
    job = bike.job(left.truck())
    setup = best_match(candidate, matched[at + 1..], job.truck)
    if rules.fault_in(job, setup) is not none or not is_match(job, setup) {
      panic("the search only proposes matches that obey the rules")
    }

    left.hand_out(setup)
    outcomes[at] = Outcome { job, setup }
  }

  for at, bike in bikes {
    invariant every part: Part { used(outcomes, part) == whole.count(part) - left.count(part) }

    if matched[at] is not none { continue }
    outcomes[at] = make_do(bike, left.truck(), truck)
    left.hand_out(outcomes[at].setup)
  }

  Plan { outcomes, to_take: left.taken_since(whole) }
}

// Sets up a bike that's left without a match.
fn make_do(bike: Bike, left: Truck, whole: Truck) -> Outcome {
  claim result.job == bike.job(left) and allows(result.job, result.setup)
  claim search.is_nearest(result.job, result.setup)
  claim result.lost_match != search.has_no_match(bike.job(whole))

  // A missing part is put down to the sharing, unless nothing in the whole truck could be fitted.
  claim if result.setup.cockpit is none {
    result.gaps.stem == :none_left or search.has_no_cockpit(bike.job(whole))
  }

  claim if result.setup.seat is none {
    result.gaps.post == :none_left or search.has_no_seat(bike.job(whole))
  }

  job = bike.job(left)
  setup = search.nearest_setup(job)
  job_alone = bike.job(whole)
  alone = search.nearest_setup(job_alone)
  Outcome { job, setup, gaps: Gaps.of(setup, alone, whole), lost_match: is_match(job_alone, alone) }
}

pub fn Plan.round_to_whole_mm(edit self) {
  claim @to_take == old @to_take and @outcomes.size == (old @outcomes).size
  claim every at, outcome in @outcomes {
    before = (old @outcomes)[at]
    outcome == Outcome { ..before, setup: outcome.setup }
      and has_same_parts(outcome.setup, before.setup)
      and (if allows(before.job, before.setup) { allows(outcome.job, outcome.setup) })
      and (if is_match(before.job, before.setup) { is_match(outcome.job, outcome.setup) })
      and (if is_saddle_within(before.job, before.setup.seat) {
        is_saddle_within(outcome.job, outcome.setup.seat)
      })
  }

  for edit outcome in @outcomes {
    outcome.setup = rounding.in_whole_mm(outcome.job, outcome.setup)
  }
}

pub fn Plan.matches(self) -> Int {
  @outcomes.count(outcome => is_match(outcome.job, outcome.setup))
}

// All that would make one bike a match, best first. No part moves both the hands and the saddle, so
// the two halves are shared out separately.
data Candidate { cockpits: List<StemPlacement>, seats: List<PostPlacement> }

fn Candidate.cockpit_need(self) -> Need {
  @cockpits.map(cockpit => Way { part: cockpit.stem, height: cockpit.spacer_height })
}

fn Candidate.seat_need(self) -> Need { @seats.map(seat => Way { part: seat.post, height: 0 }) }

fn cockpit_supply(truck: Truck) -> Supply {
  Supply { parts: truck.stems.map(stem => stem.count), spacers: truck.spacers }
}

fn seat_supply(truck: Truck) -> Supply {
  Supply { parts: truck.posts.map(post => post.count), spacers: [] }
}

// Goes down the list, and keeps each bike that can be a match together with those kept before it.
fn bikes_to_match(bikes: [Bike], truck: Truck) -> List<Candidate?> {
  claim result.size == bikes.size

  var kept = List<Candidate?>()
  for bike in bikes {
    job = bike.job(truck)
    candidate = Candidate {
      cockpits: search.matching_cockpits(job),
      seats: search.matching_seats(job),
    }

    kept.push(candidate)
    is_possible = sharing.can_meet(kept.filter_map(one => one?.seat_need()), seat_supply(truck))
      and sharing.can_meet(kept.filter_map(one => one?.cockpit_need()), cockpit_supply(truck))
    if not is_possible { kept[kept.size - 1] = none }
  }

  kept
}

// Returns a bike's best match, of those that leave the later bikes theirs.
fn best_match(ours: Candidate, later: [Candidate?], left: Truck) -> Setup {
  front = sharing.choose(
    ours.cockpit_need(),
    later.filter_map(one => one?.cockpit_need()),
    cockpit_supply(left),
  ) else panic("the earlier bikes left this one a cockpit")
  back = sharing.choose(
    ours.seat_need(),
    later.filter_map(one => one?.seat_need()),
    seat_supply(left),
  ) else panic("the earlier bikes left this one a seat")

  Setup {
    cockpit: ours.cockpits[front.way].cockpit(left, front.spacers),
    seat: ours.seats[back.way].seat(left),
  }
}
