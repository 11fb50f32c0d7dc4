// Where a setup puts the hands and the saddle, seen from the side of the bike.
import ./job { Degrees, Job, Length, Mm, Offset, Post, Stem, Target, Frame }
import ./setup { Cockpit, Seat }

// Each point is rounded once, so that everything after the trigonometry is exact. The unit is tiny
// because near the best depth, a step of 0.1 mm can change the saddle's miss by under a nanometre.
// A point is a few Lengths from the bottom bracket, and so well within twenty metres of it.
const farthest = 20_000_000_000_000
pub type Picometres = Int where -farthest <= it <= farthest
pub const picometres_per_tenth = 100_000_000

pub data Point { x: Picometres, y: Picometres }

fn picometres(millimetres: F64) -> Picometres {
  (millimetres * 1e9).round().to_int(-farthest, farthest) else panic("a bike fits in 20 m")
}

// The headset cover, the spacers and the stem's clamp all lie along the steerer, which leans back.
// So a spacer moves the hands back as well as up.
//
// Cockpits that end in one place have to get one point, or rounding would settle their tie. So
// lengths along the steerer are added up before they become floats.
pub fn hands_at(frame: Frame, stem: Stem, is_flipped: Bool, spacer_height: Length) -> Point {
  head = F64(frame.head_angle).to_radians()
  (lift, length, angle) =
    standard_form(stem.length, if is_flipped { -stem.angle } else { stem.angle })
  up_steerer = F64((frame.headset_cover + spacer_height + lift) * 2 + stem.clamp_height) / 2.0
  rise = (90.0 - F64(frame.head_angle) + F64(angle)).to_radians()
  Point {
    x: picometres(F64(frame.reach) - up_steerer * head.cos() + F64(length) * rise.cos()),
    y: picometres(F64(frame.stack) + up_steerer * head.sin() + F64(length) * rise.sin()),
  }
}

// Returns a distance up the steerer, and a length and an angle that end where this stem does from
// there. Only at these angles can one stem end exactly where a stem of another shape does.
fn standard_form(length: Length, angle: Degrees) -> (Mm, Mm, Degrees) {
  if angle == 30 { return (length, length, -30) }
  if angle == 90 { return (length, 0, 0) }
  if angle == -90 { return (-length, 0, 0) }
  (0, length, angle)
}

// The saddle is level, so its slide moves it straight forward. That's added after the rounding, so
// that the nearest slide can be worked out exactly from where the centred saddle is.
pub fn saddle_at(job: Job, post: Post, insertion: Length, slide: Offset) -> Point {
  centred = centred_saddle_at(job, post, insertion)
  Point { x: centred.x + slide.units * picometres_per_tenth, y: centred.y }
}

// The seat tube points at the bottom bracket, and a post's setback is square to it.
pub fn centred_saddle_at(job: Job, post: Post, insertion: Length) -> Point {
  seat = F64(job.frame.seat_angle).to_radians()
  up_tube = F64(job.frame.seat_tube + post.length - insertion)
  setback = F64(post.setback)
  Point {
    x: picometres(-up_tube * seat.cos() - setback * seat.sin()),
    y: picometres(up_tube * seat.sin() - setback * seat.cos() + F64(job.rider.saddle_above_rails)),
  }
}

// How far a point is from its target, in picometres.
pub data Miss { forward: Gap, up: Gap }
pub type Gap = Int where -2 * farthest <= it <= 2 * farthest

pub fn Point.miss(self, target: Target) -> Miss {
  Miss {
    forward: @x - target.x.units * picometres_per_tenth,
    up: @y - target.y.units * picometres_per_tenth,
  }
}

pub fn hands_miss(job: Job, cockpit: Cockpit) -> Miss {
  hands_at(job.frame, cockpit.stem, cockpit.is_flipped, cockpit.spacer_height).miss(job.rider.hands)
}

pub fn saddle_miss(job: Job, seat: Seat) -> Miss {
  saddle_at(job, seat.post, seat.insertion, seat.slide).miss(job.rider.saddle)
}

pub fn Miss.squared(self) -> i128 { i128(@forward) * @forward + i128(@up) * @up }

// Rounds up, so that a miss that's outside a tolerance never prints as one that's inside it.
pub fn Miss.distance(self) -> Mm {
  claim result >= 0
  claim (result.units * 100_000_000) * (result.units * 100_000_000)
    >= @forward * @forward + @up * @up
  claim result == 0
    or ((result.units - 1) * 100_000_000) * ((result.units - 1) * 100_000_000)
      < @forward * @forward + @up * @up

  square_tenth = picometres_per_tenth * picometres_per_tenth
  square_tenths = Int((@squared() + square_tenth - 1) / square_tenth)
  root = square_tenths.isqrt()
  Mm.units(if root * root == square_tenths { root } else { root + 1 })
}

// A miss that was worked out elsewhere, in millimetres.
pub type RawDistance = F64 where 0.0 <= it <= 20_000.0

pub fn round_as_miss(millimetres: RawDistance) -> Mm {
  Miss { forward: picometres(millimetres), up: 0 }.distance()
}

pub proof fn less_forward_is_nearer(a: Miss, b: Miss) {
  require -b.forward <= a.forward <= b.forward or b.forward <= a.forward <= -b.forward
  require a.up == b.up
  claim a.squared() <= b.squared()
}

pub proof fn rounding_keeps_limit(miss: Miss, limit: Length) {
  claim (miss.distance() <= limit)
    == (miss.squared()
      <= (limit.units * picometres_per_tenth) * (limit.units * picometres_per_tenth))
}

pub proof fn rounding_keeps_order(a: Miss, b: Miss) {
  claim if a.squared() <= b.squared() { a.distance() <= b.distance() }
}
