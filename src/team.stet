// Sets up several bikes from one truck.
import ./job { Frame, Job, Rider, Truck }
import ./rules
import ./search { Placement }
import ./setup { Cockpit, Seat, Setup }
import ./sharing { Need, Supply, Way }
import ./stock { Line, Stock }
import ./verdict { is_match }

pub const max_bikes = 8

pub data Bike { rider: Rider, frame: Frame }
pub type Bikes = List<Bike> where it.size <= max_bikes  // most important first

pub fn Bike.job(self, truck: Truck) -> Job { Job { rider: @rider, frame: @frame, truck } }

pub data Outcome {
  job: Job,  // Its truck holds what was left when this bike's turn came.
  setup: Setup,
  lost_to_sharing: Bool,  // It's no match, but would be one with the truck to itself.
}

pub type Plan { pub readonly outcomes: List<Outcome>, pub readonly to_take: List<Line> }

pub fn Plan.of(bikes: Bikes, truck: Truck) -> Plan {
  whole = Stock.of(truck)
  var left = copy whole
  var outcomes = bikes.map(bike => Outcome {
    job: bike.job(truck),
    setup: Setup { cockpit: none, seat: none },
    lost_to_sharing: false,
  })

  matched = bikes_to_match(bikes, whole.truck())
  for turn, candidate in matched {
    job = bikes[candidate.bike].job(left.truck())
    setup = best_match(candidate, matched[turn + 1..], job.truck)
    if rules.fault_in(job, setup) is some(fault) { panic("a match breaks a rule: {fault.message}") }
    left.hand_out(setup)
    outcomes[candidate.bike] = Outcome { job, setup, lost_to_sharing: false }
  }

  for at, bike in bikes {
    if matched.any(candidate => candidate.bike == at) { continue }
    job = bike.job(left.truck())
    setup = search.nearest_setup(job)
    left.hand_out(setup)
    alone = bike.job(truck)
    outcomes[at] = Outcome {
      job,
      setup,
      lost_to_sharing: is_match(alone, search.nearest_setup(alone)),
    }
  }

  Plan { outcomes, to_take: left.taken_since(whole) }
}

pub fn Plan.matches(self) -> Int {
  @outcomes.count(outcome => is_match(outcome.job, outcome.setup))
}

// All that would make one bike a match, best first. No part moves both the hands and the saddle, so
// the two halves are shared out separately.
data Candidate { bike: Int, cockpits: List<Placement>, seats: List<(Int, Seat)> }

fn Candidate.cockpit_need(self) -> Need {
  @cockpits.map(cockpit => Way { part: cockpit.stem, height: cockpit.spacer_height })
}

fn Candidate.seat_need(self) -> Need { @seats.map(((post, _)) => Way { part: post, height: 0 }) }

fn cockpit_supply(truck: Truck) -> Supply {
  Supply { parts: truck.stems.map(stem => stem.count), spacers: truck.spacers }
}

fn seat_supply(truck: Truck) -> Supply {
  Supply { parts: truck.posts.map(post => post.count), spacers: [] }
}

// Goes down the list, and keeps each bike that can be a match together with those kept before it.
fn bikes_to_match(bikes: [Bike], truck: Truck) -> List<Candidate> {
  var kept = List<Candidate>()
  for at, bike in bikes {
    job = bike.job(truck)
    kept.push(Candidate {
      bike: at,
      cockpits: search.matching_cockpits(job),
      seats: search.matching_seats(job),
    })

    is_possible = sharing.can_meet(kept.map(one => one.seat_need()), seat_supply(truck))
      and sharing.can_meet(kept.map(one => one.cockpit_need()), cockpit_supply(truck))
    if not is_possible { kept.truncate(kept.size - 1) }
  }

  kept
}

// Returns a bike's best match, of those that leave the later bikes theirs.
fn best_match(ours: Candidate, later: [Candidate], left: Truck) -> Setup {
  front = sharing.choose(
    ours.cockpit_need(),
    later.map(one => one.cockpit_need()),
    cockpit_supply(left),
  ) else panic("the earlier bikes left this one a cockpit")
  back = sharing.choose(ours.seat_need(), later.map(one => one.seat_need()), seat_supply(left))
    else panic("the earlier bikes left this one a seat")

  Placement { stem, is_flipped, spacer_height } = ours.cockpits[front.way]
  (post, seat) = ours.seats[back.way]
  Setup {
    cockpit: Cockpit { stem: left.stems[stem], is_flipped, spacer_height, spacers: front.spacers },
    seat: Seat { ..seat, post: left.posts[post] },
  }
}
