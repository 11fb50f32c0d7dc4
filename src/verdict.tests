import ./samples

fn whole_setup() -> Setup { Setup { cockpit: samples.cockpit(), seat: samples.seat() } }

test "half a bike is never a match" {
  job = samples.example()
  expect is_match(job, whole_setup())
  expect not is_match(job, Setup { ..whole_setup(), cockpit: none })
  expect not is_match(job, Setup { ..whole_setup(), seat: none })
}

// With upright tubes and no setback, the hands are at (506, 593) and the saddle at (-9, 742).
fn upright_match(hands: Target, saddle: Target) -> Bool {
  var job = samples.example(), cockpit = samples.cockpit(), seat = samples.seat()
  job.frame.head_angle = 90
  job.frame.seat_angle = 90
  job.rider.hands = hands
  job.rider.saddle = saddle
  cockpit.stem.angle = 0
  seat.post.setback = 0
  is_match(job, Setup { cockpit, seat })
}

test "a miss that equals the tolerance is a match, and one just over it isn't" {
  hands = Target { x: 509, y: 597, tolerance: 5 }
  saddle = Target { x: -9, y: 742, tolerance: 0 }
  expect upright_match(hands, saddle)
  expect not upright_match(Target { ..hands, tolerance: 4.9 }, saddle)
  expect not upright_match(hands, Target { ..saddle, y: 742.1 })

  // This is 5.001 mm away, which would print as 5.0 if it were rounded to the nearest.
  expect not upright_match(Target { x: 511, y: 593.1, tolerance: 5 }, saddle)
}

test "the verdict is right even within a micron of the tolerance" {
  // Without rounding, these are 3.000485 and 2.999746 mm from their targets.
  var job = samples.example()
  job.frame.head_angle = 73.5
  job.rider.hands = Target { x: 491.7, y: 587.5, tolerance: 3 }
  expect not is_match(job, whole_setup())

  job.frame.head_angle = 72.5
  job.rider.hands = Target { x: 491, y: 593.1, tolerance: 3 }
  expect is_match(job, whole_setup())
}
