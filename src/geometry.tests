import random
import ./job { Degrees, Rider, StemAngle, TubeAngle }
import ./samples

// Angles of 60 and 30 degrees have a cosine or a sine of a half, so these can be checked by hand.
fn slack_frame() -> Frame {
  Frame {
    ..samples.example().frame,
    reach: 400,
    stack: 500,
    head_angle: 60,
    headset_cover: 10,
    seat_angle: 60,
  }
}

const level_stem = Stem { name: "Level", length: 100, angle: -30, clamp_height: 20, count: 1 }

test "the stem starts from the middle of its clamp, above the headset cover" {
  expect hands_at(slack_frame(), level_stem, false, 0)
    == Point { x: 490_000_000_000, y: 517_320_508_076 }
}

test "spacers move the hands back as well as up" {
  expect hands_at(slack_frame(), level_stem, false, 40)
    == Point { x: 470_000_000_000, y: 551_961_524_227 }
}

test "a flipped stem points as far above square as it did below" {
  expect hands_at(slack_frame(), level_stem, true, 0)
    == Point { x: 440_000_000_000, y: 603_923_048_454 }
}

test "the saddle follows the seat tube, the post's setback and the rails" {
  job = Job { ..samples.example(), frame: slack_frame() }
  inline_post = samples.post("Inline 350")
  expect saddle_at(job, inline_post, 150, 0) == Point { x: -350_000_000_000, y: 648_217_782_649 }
  expect saddle_at(job, inline_post, 150, 5) == Point { x: -345_000_000_000, y: 648_217_782_649 }
  expect saddle_at(job, samples.post("Setback 350"), 150, 0)
    == Point { x: -371_650_635_095, y: 635_717_782_649 }
}

test "spacers move the hands by their own height, and never forward" (
  frame: Frame,
  stem: Stem,
  is_flipped: Bool,
  height: Length,
) {
  low = hands_at(frame, stem, is_flipped, 0)
  high = hands_at(frame, stem, is_flipped, height)
  moved = Miss { forward: high.x - low.x, up: high.y - low.y }
  expect moved.forward <= 0 and moved.up >= 0
  expect (F64(moved.forward).hypot(F64(moved.up)) - F64(height) * 1e9).abs() <= 2.0
}

// A tie between stems goes by their order only if their places are equal to the picometre. Rounding
// would part only about one such pair in ten thousand, so it takes many draws.
test "cockpits that put the hands in one place get one point" (seed: u64) {
  var rng = random.new(seed), frame = samples.example().frame
  for _ in 0..5000 {
    frame.head_angle = Degrees.units(6000 + rng.below(3000))
    frame.headset_cover = Mm.units(rng.below(300))
    length = Mm.units(rng.below(1500))
    angle = Degrees.units(rng.below(9000) - 4500)
    stem = Stem { ..level_stem, length, angle, clamp_height: Mm.units(300 + rng.below(300)) }
    height = Mm.units(rng.below(400))
    lift = Mm.units(rng.below(200))

    // Each pair is a stem on `height`, and one that needs some spacers more to end where it does.
    pairs: [(Stem, Stem, Mm); 5] = [
      (Stem { ..stem, clamp_height: stem.clamp_height + lift * 2 }, stem, lift),
      (Stem { ..stem, angle: 30 }, Stem { ..stem, angle: -30 }, length),
      (Stem { ..stem, angle: 90 }, Stem { ..stem, angle: -90, length: lift }, length + lift),
      (Stem { ..stem, angle: 90, length: length + lift }, Stem { ..stem, angle: 90 }, lift),
      (Stem { ..stem, angle: 90 }, Stem { ..stem, length: 0 }, length),
    ]

    for (high, low, more) in pairs {
      place = hands_at(frame, high, false, height)
      expect hands_at(frame, low, false, height + more) == place
      expect hands_at(frame, Stem { ..low, angle: -low.angle }, true, height + more) == place
    }
  }
}

// The proofs leave out a call that panics, which these would do for a point over 20 m away.
test "the largest parts that a file can give have a place, at any angle" {
  angle: TubeAngle = each(0.01, 45, 90)
  var job = samples.example()
  job.frame = Frame {
    ..job.frame,
    reach: 2000,
    stack: 2000,
    headset_cover: 2000,
    seat_tube: 2000,
    head_angle: angle,
    seat_angle: angle,
  }

  job.rider.saddle_above_rails = 2000
  stem = Stem { ..level_stem, length: 2000, clamp_height: 2000, angle: each(-90, 0, 90) }
  post = Post { ..samples.post("Inline 350"), length: 2000, setback: each(-2000, 2000) }
  for point in [
    hands_at(job.frame, stem, false, 2000),
    saddle_at(job, post, 0, each(-2000, 2000)),
  ] {
    expect point.x.abs() <= 9_000_000_000_000 and point.y.abs() <= 9_000_000_000_000
  }
}

expect Miss { forward: 0, up: 0 }.distance() == 0
expect Miss { forward: -3_000_000_000, up: 4_000_000_000 }.distance() == 5
expect Miss { forward: 3_000_000_000, up: 1 }.distance() == 3.1
