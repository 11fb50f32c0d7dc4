import ./job { Stem, StemAngle, Target }
import ./samples { Fitting, Fork, Variation, spacers }

test "the example needs a longer stem, since its spacers take the hands back" {
  expect nearest_setup(samples.example())
    == Setup { cockpit: samples.cockpit(), seat: samples.seat() }
}

test "a stem that would be perfect is passed over until it's in stock" {
  var job = samples.example()
  job.rider.hands.x = 495.2
  job.rider.hands.y = 585.6
  expect nearest_cockpit(job)?.stem.name == "Track 120"
  job.truck.stems[2].count = 1
  expect nearest_cockpit(job)?.stem.name == "Alloy 120"
}

test "a tie goes to the stem that's listed first" {
  var job = samples.example()
  job.truck.stems.insert(0, Stem { ..samples.stem("Track 120"), name: "Twin" })
  expect nearest_cockpit(job)?.stem.name == "Twin"
}

// On an upright steerer with no spacers, this stem puts the hands at (486, 563) if it's level, and
// as far above that one way up as below it the other. A spacer takes them straight up.
fn upright_job(angle: StemAngle, hands_height: Offset) -> Job {
  var job = samples.example()
  job.frame.head_angle = 90
  job.rider.hands = Target { x: 486, y: hands_height, tolerance: 3 }
  job.truck.stems = [Stem { ..samples.stem("Alloy 100"), angle }]
  job.truck.spacers = []
  job
}

test "a tie goes to the stem that isn't flipped" {
  expect nearest_cockpit(upright_job(each(-6, 0, 6), 563))?.is_flipped == false
  expect nearest_cockpit(upright_job(-6, 563.1))?.is_flipped == true
  expect nearest_cockpit(upright_job(6, 562.9))?.is_flipped == true
}

test "a tie goes to the lower stack" {
  var job = upright_job(0, 565.5)
  job.truck.spacers = [spacers(5, 1)]
  expect nearest_cockpit(job)?.spacer_height == 0
  job.rider.hands.y = 565.6
  expect nearest_cockpit(job)?.spacer_height == 5
}

// At 30 degrees the stem drops 50 mm, so flipping it does the same as 100 mm of spacers.
test "in a tie, the truck's order counts before flipping, and flipping before the stack" {
  var job = upright_job(-30, 613)
  job.frame.max_spacer_height = 100
  job.truck.spacers = [spacers(100, 1)]
  expect nearest_cockpit(job) is some(Cockpit { is_flipped: false, .. })

  job.truck.spacers = []
  job.truck.stems.push(Stem { ..job.truck.stems[0], name: "Riser", angle: 30 })
  expect nearest_cockpit(job)?.stem.name == "Alloy 100"
}

test "of two posts that reach the target, the one nearer the middle of the rails is chosen" {
  var job = samples.example()
  job.rider.rail_travel = 50
  expect nearest_seat(job) == samples.seat()
}

test "a post that's further off doesn't win by being nearer the middle of the rails" {
  var job = samples.example()
  job.truck.posts.insert(0, Post { ..samples.post("Setback 350"), setback: 34, max_insertion: 147 })
  expect nearest_with(job, job.truck.posts[0]) is some(seat) and seat.slide.abs() < 1
  expect nearest_seat(job) == samples.seat()
}

test "a post isn't proposed if its limits and the frame's have no depth in common" {
  var job = samples.example()
  job.frame.max_insertion = 99.9
  expect nearest_seat(job) is none
  job.frame.max_insertion = 100
  expect nearest_seat(job)?.insertion == 100
}

test "a longer or a shorter post goes in as far as it takes, up to either limit" {
  var job = samples.example()
  depth: Length = each(100, 200.1, 240)
  post = Post { ..samples.post("Setback 350"), length: 200 + depth }
  job.truck.posts = [post]
  expect nearest_seat(job) == Seat { post, insertion: depth, slide: -9 }
}

test "a rider who was measured on the truck's own parts is matched" (fitting: Fitting) {
  job = fitting.job()
  expect is_allowed(job, fitting.cockpit(), fitting.seat())
  expect is_match(job, nearest_setup(job))
}

// The two models list setups blindly, and but for the steerer leave it to the rules to say which
// may be fitted.
fn is_allowed(job: Job, cockpit: Cockpit?, seat: Seat?) -> Bool {
  rules.fault_in(job, Setup { cockpit, seat }) is none
}

test "no stem and spacers that may be fitted come nearer" (variation: Variation, fork: Fork) {
  job = each(variation.job(), variation.job_with(fork))
  var misses = List<i128>()
  for stem in job.truck.stems {
    for is_flipped in [false, true] {
      for handful in 0..27 {
        stack = [spacers(10, handful / 9), spacers(5, handful / 3 % 3), spacers(2.5, handful % 3)]
        spacer_height = stack.sum(size => size.thickness * size.count)
        cockpit = Cockpit { stem, is_flipped, spacer_height, spacers: copy stack[..] }
        top = job.frame.headset_cover + spacer_height + stem.clamp_height
        if job.frame.steerer_length is some(steerer) and top - steerer > 3 { continue }
        if is_allowed(job, cockpit, none) {
          misses.push(geometry.hands_miss(job, cockpit).squared())
        }
      }
    }
  }

  expect nearest_cockpit(job).map(found => geometry.hands_miss(job, found).squared())
    == misses.min()
}

test "no post, depth and slide that may be fitted come nearer" (variation: Variation) {
  job = variation.job()
  var misses = List<Mm>()
  for post in job.truck.posts {
    for depth in 1400..=1600 {
      for slide in -31..=31 {
        seat = Seat { post, insertion: Mm.units(depth), slide: Mm.units(slide) }
        if is_allowed(job, none, seat) { misses.push(geometry.saddle_miss(job, seat).distance()) }
      }
    }
  }

  expect nearest_seat(job).map(found => geometry.saddle_miss(job, found).distance()) == misses.min()
}

test "the first of the matches is the nearest, if that's within tolerance" (
  variation: Variation,
  fork: Fork,
) {
  var job = each(variation.job(), variation.job_with(fork))
  job.rider.hands.tolerance = each(3, 2000)
  job.rider.saddle.tolerance = job.rider.hands.tolerance
  job.truck.stems += job.truck.stems.map(stem => Stem { ..stem, name: "Twin" })
  job.truck.posts += job.truck.posts.map(post => Post { ..post, name: "Twin" })
  Setup { cockpit, seat } = nearest_setup(job)
  first = matching_cockpits(job)
    .first()
    .map(found => (job.truck.stems[found.stem], found.is_flipped, found.spacer_height))
  if cockpit is some(near) and hands_miss(job, near).distance() <= job.rider.hands.tolerance {
    expect first == (near.stem, near.is_flipped, near.spacer_height)
  } else {
    expect first is none
  }

  if seat is some(near) and saddle_miss(job, near).distance() <= job.rider.saddle.tolerance {
    best = matching_seats(job)[0]
    expect best.post == job.truck.posts.find(near.post) and best.seat(job.truck) == near
  } else {
    expect matching_seats(job).is_empty()
  }
}

test "matches that tie are in the truck's order, then unflipped first, then lowest first" {
  var job = upright_job(0, 565.5)
  job.truck.stems.push(Stem { ..job.truck.stems[0], name: "Twin", can_flip: false })
  job.truck.spacers = [spacers(5, 2)]
  job.rider.hands.tolerance = 2.5
  expect matching_cockpits(job).map(found => (found.stem, found.is_flipped, found.spacer_height))
    == [(0, false, 0), (0, false, 5), (0, true, 0), (0, true, 5), (1, false, 0), (1, false, 5)]

  job.rider.hands.tolerance = 2.4
  expect matching_cockpits(job).is_empty()
}
