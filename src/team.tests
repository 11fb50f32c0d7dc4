import random { Rng }
import ./geometry { hands_miss, saddle_miss }
import ./job { Mm, Post, Spacers, Stem, Target }
import ./samples { spacers }
import ./setup { Cockpit }
import ./stock { Part }

fn bike_with_hands(hands: Target) -> Bike {
  Job { rider, frame, .. } = samples.example()
  Bike { rider: Rider { ..rider, hands }, frame }
}

// Only Track 120 suits this bike, on 30 mm of spacers.
fn fussy() -> Bike { bike_with_hands(samples.example().rider.hands) }

fn verdicts(plan: Plan) -> List<Bool> {
  plan.outcomes.map(outcome => is_match(outcome.job, outcome.setup))
}

test "an earlier bike's match outranks two later ones" {
  var truck = samples.example().truck
  truck.stems[4].count = 3
  truck.spacers = [spacers(10, 3)]
  truck.posts[1].count = 3
  low = bike_with_hands(Target { x: 494.6, y: 572.3, tolerance: 1 })
  expect verdicts(Plan.of([fussy(), low, low], truck)) == [true, false, false]
  expect verdicts(Plan.of([low, low, fussy()], truck)) == [true, true, false]
}

test "a bike that can't be a match takes nothing that a later match needs" {
  near = bike_with_hands(Target { ..fussy().rider.hands, tolerance: 0.1 })
  plan = Plan.of([near, fussy()], samples.example().truck)
  expect verdicts(plan) == [false, true] and not plan.outcomes[0].lost_match
}

test "every bike's saddle is rounded, match or not, and none leaves its tolerance" {
  var truck = samples.example().truck
  truck.stems[4].count = 2
  truck.spacers = [spacers(10, 6)]
  truck.posts[1].count = 3
  var easy = fussy(), tight = fussy()
  easy.rider.saddle = Target { x: -224.5, y: 710.6, tolerance: 0.5 }
  tight.rider.saddle = Target { ..easy.rider.saddle, tolerance: 0.2 }
  var plan = Plan.of([easy, tight, tight], truck)
  plan.round_to_whole_mm()
  settings: List<(Mm, Mm)> = [(147, -7), (147.3, -6.8), (147.3, -6.8)]
  for at, (insertion, slide) in settings {
    seat = plan.outcomes[at].setup.seat else panic("there's a post for each")
    expect seat.insertion == insertion and seat.slide == slide
  }

  expect verdicts(plan) == [true, true, false] and plan.outcomes[2].lost_match
}

// The rest is a slow model of how a team shares the truck. It tries everything, and shares only
// search.nearest_setup with the code.

fn add_up<T: Copy + Equal>(lines: [(T, Int)]) -> List<(T, Int)> {
  var sums = List<(T, Int)>()
  for (kind, count) in lines.filter(line => line.1 > 0) {
    if sums.find_where(sum => sum.0 == kind) is some(at) {
      sums[at].1 += count
    } else {
      sums.push((kind, count))
    }
  }

  sums
}

fn added_up(truck: Truck) -> Truck {
  Truck {
    stems: add_up(truck.stems.map(stem => (Stem { ..stem, count: 0 }, Int(stem.count))))
      .map(((stem, count)) => Stem { ..stem, count }),
    spacers: add_up(truck.spacers.map(size => (size.thickness, Int(size.count))))
      .map(((thickness, count)) => spacers(thickness, count)),
    posts: add_up(truck.posts.map(post => (Post { ..post, count: 0 }, Int(post.count))))
      .map(((post, count)) => Post { ..post, count }),
  }
}

// The drawn stems and posts all have different names. A count below 0 would panic.
fn without(take truck: Truck, setup: Setup) -> Truck {
  for edit stem in truck.stems {
    if setup.cockpit?.stem.name == stem.name { stem.count -= 1 }
  }

  for edit post in truck.posts {
    if setup.seat?.post.name == post.name { post.count -= 1 }
  }

  for used in setup.cockpit?.spacers else [] {
    edit size =
      truck.spacers.first_where(line => line.thickness == used.thickness) else panic("no such size")
    size.count -= used.count
  }

  truck
}

fn pieces(setup: Setup) -> Int { (setup.cockpit?.spacers else []).sum(size => size.count) }

// Returns every match that a truck can make, best first. That's by the hands' miss and the ties
// between cockpits, then by the saddle's miss and the ties between posts, then by fewer spacers.
fn every_match(bike: Bike, truck: Truck) -> List<Setup> {
  job = bike.job(truck)
  var stacks: List<List<Spacers>> = [[]]
  for size in truck.spacers {
    stacks = stacks.flat_map(stack => {
      List.filled_by(size.count + 1, count => stack + [spacers(size.thickness, count)])
    })
  }

  var ranked = List<((i128, Int, Bool, Int), (Int, Int, Int, Int), Setup)>()
  for post_at, post in truck.posts {
    only = Truck { stems: [], spacers: [], posts: [post] }
    seat = search.nearest_setup(bike.job(only)).seat else continue
    for stem_at, stem in truck.stems {
      for is_flipped in [false, true] {
        for stack in stacks {
          spacer_height = stack.sum(size => size.thickness * size.count)
          cockpit = Cockpit { stem, is_flipped, spacer_height, spacers: stack }
          setup = Setup { cockpit, seat }
          if not is_match(job, setup) or rules.fault_in(job, setup) is not none { continue }
          ranked.push(
            (
              (hands_miss(job, cockpit).squared(), stem_at, is_flipped, spacer_height.units),
              (
                saddle_miss(job, seat).distance().units,
                seat.slide.units.abs(),
                post_at,
                pieces(setup),
              ),
              setup,
            )
          )
        }
      }
    }
  }

  ranked.sorted_by(entry => (entry.0, entry.1)).map(entry => entry.2)
}

fn can_all_match(bikes: [Bike], truck: Truck) -> Bool {
  bike = bikes.first() else return true
  every_match(bike, truck).any(setup => can_all_match(bikes[1..], without(truck, setup)))
}

fn but_for_spacers(take setup: Setup) -> Setup {
  if edit setup.cockpit is some(cockpit) { cockpit.spacers = [] }
  setup
}

// A bike is matched if it can be together with the earlier ones that are. Those bikes then choose
// in order, each leaving the later ones their matches. The others take the nearest of what's left.
fn expect_plan_as_modelled(bikes: Bikes, truck: Truck) {
  plan = Plan.of(bikes, truck)
  whole = added_up(truck)
  var matched = List<Int>()
  for at in 0..bikes.size {
    if can_all_match((matched + [at]).map(one => bikes[one]), whole) { matched.push(at) }
  }

  expect verdicts(plan) == List.filled_by(bikes.size, at => matched.has(at))

  // Of equally few spacers any will do, so the model goes on from those that the plan took.
  var left = copy whole
  for turn, at in matched {
    later = matched[turn + 1..].map(one => bikes[one])
    best = every_match(bikes[at], left)
        .first_where(setup => can_all_match(later, without(left, setup)))
      else panic("a matched bike has a match")
    Outcome { setup, lost_match, .. } = plan.outcomes[at]
    expect but_for_spacers(setup) == but_for_spacers(best) and pieces(setup) == pieces(best)
    expect rules.fault_in(bikes[at].job(left), setup) is none and not lost_match
    left = without(left, setup)
  }

  for at, bike in bikes {
    if matched.has(at) { continue }
    Outcome { job, setup, lost_match, .. } = plan.outcomes[at]
    expect job == bike.job(left) and setup == search.nearest_setup(job)
    expect lost_match == can_all_match([bike], whole)
    left = without(left, setup)
  }

  var taken = List<Line>()
  for at, line in stock.lines_of(whole) {
    count = line.count - stock.lines_of(left)[at].count
    if count > 0 { taken.push(Line { part: line.part, count }) }
  }

  expect plan.to_take == taken
}

// The riders are near one another, and two kinds of stem and of post differ only in name, so bikes
// often want the same parts, and often tie.
fn drawn_bike(edit rng: Rng) -> Bike {
  var bike = bike_with_hands(Target {
    x: Mm.units(4800 + rng.below(150)),
    y: Mm.units(5650 + rng.below(250)),
    tolerance: Mm(3 + rng.below(6)),
  })

  bike.rider.saddle.x += Mm(rng.below(16))
  bike.rider.saddle.tolerance = Mm(2 + rng.below(8))
  bike.frame.min_insertion = 150
  bike.frame.max_insertion = 150.3
  bike.frame.max_spacer_height = Mm(10 + rng.below(20))
  if rng.below(3) == 0 { bike.frame.steerer_length = Mm(44 + rng.below(30)) }
  bike
}

fn drawn_truck(edit rng: Rng) -> Truck {
  stem = samples.stem("Track 120")
  stems = [
    samples.stem("Alloy 110"),
    samples.stem("Track 110"),
    stem,
    Stem { ..stem, name: "Twin" },
  ]
  post = samples.post("Setback 350")
  posts = [post, Post { ..post, name: "Twin" }, Post { ..post, name: "Offset", setback: 10 }]
  sizes = [25, 50, 75, 100]
  Truck {
    stems: List.filled_by(5, _ => Stem { ..stems[rng.below(4)], count: min(rng.below(4), 1) }),
    spacers: List.filled_by(4, _ => spacers(Mm.units(sizes[rng.below(4)]), rng.below(3))),
    posts: List.filled_by(4, _ => Post { ..posts[rng.below(3)], count: rng.below(3) }),
  }
}

test "earlier bikes are matched first, choose first, and leave the unmatched what's left" (
  seed: u64,
) {
  var rng = random.new(seed)
  bikes = List.filled_by(1 + rng.below(4), _ => drawn_bike(edit rng))
  expect_plan_as_modelled(bikes, drawn_truck(edit rng))
}
