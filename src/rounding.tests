import ./job { Target }
import ./samples

fn set_to(job: Job, insertion: Length, slide: Offset) -> Seat {
  Seat { post: job.truck.posts[1], insertion, slide }
}

test "a depth goes to the nearest millimetre, and deeper at .5" {
  job = samples.example()
  cases: List<(Mm, Mm)> = [(162, 162), (162.4, 162), (162.5, 163), (163.5, 164), (162.9, 163)]
  (exact, whole) = each(cases)
  expect nearest(job, set_to(job, exact, 0)) == set_to(job, whole, 0)
}

test "a slide goes to the nearest millimetre, and toward the middle at .5" {
  job = samples.example()
  cases: List<(Mm, Mm)> = [(0, 0), (0.5, 0), (0.6, 1), (4.5, 4), (5.5, 5), (4.6, 5), (12, 12)]
  (exact, whole) = each(cases)
  way = each(1, -1)
  expect nearest(job, set_to(job, 150, exact * way)) == set_to(job, 150, whole * way)
}

test "a depth isn't rounded past the frame's limits or the post's" {
  var job = samples.example()
  cases: List<(Mm, Mm, Mm, Mm)> = [
    (147.2, 240, 147.3, 148),
    (100, 162.9, 162.5, 162),
    (147, 147.4, 147.3, 147),
    (147.2, 147.8, 147.3, 147.3),
  ]

  (least, most, exact, whole) = each(cases)
  if each(false, true) {
    job.frame.min_insertion = least
    job.frame.max_insertion = most
  } else {
    job.truck.posts[1].min_insertion = least
    job.truck.posts[1].max_insertion = most
  }

  expect nearest(job, set_to(job, exact, -6.8)) == set_to(job, whole, -7)
}

test "a slide isn't rounded off the end of the rails" {
  var job = samples.example()
  cases: List<(Mm, Mm)> = [(12.9, 12), (0.6, 0)]
  (travel, whole) = each(cases)
  job.rider.rail_travel = travel
  way = each(1, -1)
  expect nearest(job, set_to(job, 150, travel * way)) == set_to(job, 150, whole * way)
}

test "without a post, there's nothing to round" {
  setup = Setup { cockpit: samples.cockpit(), seat: none }
  expect in_whole_mm(samples.example(), setup) == setup
}

// The saddle is nearest at 147.5 in and 6.5 back. Around that, it misses by:
//
//              6.0 back   6.5 back   7.0 back
//   147.0 in   0.62       0.49       0.77
//   147.5 in   0.53       0.04       0.47
//   148.0 in   0.83       0.51       0.59
fn between_marks(tolerance: Length) -> Job {
  var job = samples.example()
  job.rider.saddle = Target { x: -224.2, y: 710.4, tolerance }
  job
}

test "a tolerance is kept, with as few tenths as it can be, and then as near" {
  cases: List<(Mm, Mm, Mm)> = [(0.9, 148, -6), (0.8, 148, -7), (0.5, 147.5, -7), (0.4, 147.5, -6.5)]
  (tolerance, insertion, slide) = each(cases)
  job = between_marks(tolerance)
  expect keeping_tolerance(job, set_to(job, 147.5, -6.5)) == set_to(job, insertion, slide)
}

test "a tolerance isn't kept by going past a limit" {
  var job = between_marks(0.6)
  job.frame.max_insertion = 147.9
  expect keeping_tolerance(job, set_to(job, 147.5, -6.5)) == set_to(job, 147.5, -7)
  job.rider.rail_travel = 6.9
  expect keeping_tolerance(job, set_to(job, 147.5, -6.5)) == set_to(job, 147, -6.5)
}

test "a saddle is kept within tolerance though the hands miss, or there's no stem" {
  var job = between_marks(0.4)
  job.rider.hands.tolerance = 0.7
  setup = Setup { cockpit: each(none, samples.cockpit()), seat: set_to(job, 147.5, -6.5) }
  expect in_whole_mm(job, setup) == setup
}

test "a saddle that's outside its tolerance goes to the nearest millimetres" {
  job = between_marks(0)
  expect keeping_tolerance(job, set_to(job, 147.5, -6.5)) == set_to(job, 148, -6)
}
