// The files in examples/, and other jobs and parts for every module's tests to start from.
import json
import ./geometry { Point, RawDistance }
import ./job {
  Count, Degrees, Frame, Job, Mm, Post, Rider, Spacers, Stem, StemAngle, Target, Thickness, Truck,
  TubeAngle,
}
import ./old_calculator { Answer, OldCalculator }
import ./rules
import ./setup { Cockpit, Seat, Setup }

pub const rider_json: [u8] = embed "../examples/rider.json"
pub const frame_json: [u8] = embed "../examples/frame.json"
pub const truck_json: [u8] = embed "../examples/truck.json"

pub fn frame_json_with_steerer(length: Str) -> List<u8> {
  frame_json.replace(`"reach"`, "\"steerer_length\": {length}, \"reach\"")
}

pub fn example() -> Job {
  Job {
    rider: json.decode_strict<Rider>(rider_json),
    frame: json.decode_strict<Frame>(frame_json),
    truck: json.decode_strict<Truck>(truck_json),
  }
}

pub fn stem(name: Str) -> Stem {
  example().truck.stems.first_where(each_stem => each_stem.name == name) else panic("no such stem")
}

pub fn post(name: Str) -> Post {
  example().truck.posts.first_where(each_post => each_post.name == name) else panic("no such post")
}

pub fn stems(name: Str, count: Count) -> Stem { Stem { ..stem(name), count } }
pub fn posts(name: Str, count: Count) -> Post { Post { ..post(name), count } }
pub fn spacers(thickness: Thickness, count: Count) -> Spacers { Spacers { thickness, count } }

// The setup that matches the example's rider.
pub fn cockpit() -> Cockpit {
  Cockpit {
    stem: stem("Track 120"),
    is_flipped: false,
    spacer_height: 30,
    spacers: [spacers(10, 2), spacers(5, 2)],
  }
}

pub fn seat() -> Seat {
  Seat { post: post("Setback 350"), insertion: 150, slide: -9 }
}

// The example's frame gives no steerer length, so its report ends with this line.
pub const steerer_line = "The steerer wasn't checked. The new setup needs at least 75.0 of it."

// Makes this the old calculator's next answer.
pub fn old_proposes(take setup: Setup, believed_hands_miss: RawDistance? = none) {
  OldCalculator.calculate.answer_next(:ok(Answer { setup, believed_hands_miss }))
}

// On the frame's full 40 mm of spacers, this stem would suit these hands. But with the 8 mm cover,
// its top would be 23 mm above the steerer's.
pub fn tall_stem_job() -> Job {
  var job = example()
  job.rider.hands = Target { x: 483, y: 610, tolerance: 3 }
  job.frame.steerer_length = 85
  job.truck.stems = [Stem { ..stem("Track 120"), name: "Tall 120", clamp_height: 60 }]
  job
}

// First on 20 mm of spacers and Second on 15 both put the middle of the clamp 56.9 up the steerer.
pub fn tied_stems_job() -> Job {
  var job = example()
  job.rider.hands = Target { x: 477, y: 587, tolerance: 3 }
  job.frame.head_angle = 71
  job.frame.headset_cover = 16.8
  first = Stem { name: "First", length: 110, angle: -20, clamp_height: 40.2, count: 1 }
  job.truck.stems = [first, Stem { ..first, name: "Second", clamp_height: 50.2 }]
  job
}

// Tries each length of steerer on a frame, until the rules allow this cockpit.
pub fn shortest_steerer(take job: Job, cockpit: Cockpit) -> Mm {
  for tenths in 0..=2000 {
    job.frame.steerer_length = Mm.units(tenths)
    if rules.fault_in(job, Setup { cockpit, seat: none }) is none { return Mm.units(tenths) }
  }

  panic("200 mm holds any sample's cockpit")
}

// Generated jobs vary the example by these, so that their parts come near the targets.
pub type Nudge = Int where -40 <= it <= 40
pub type Few = Int where 0 <= it <= 2

pub data Variation {
  hands: (Nudge, Nudge),
  saddle: (Nudge, Nudge),
  head_angle: Nudge,
  seat_angle: Nudge,
  max_spacer_height: Nudge,
  insertion_limits: Nudge,
  rail_travel: Few,
  stems: [Few; 6],
  spacers: [Few; 3],
  posts: [Few; 3],
}

pub fn Variation.job(self) -> Job {
  var job = example()
  job.rider.hands.x += Mm.units(@hands.0 * 7)
  job.rider.hands.y += Mm.units(@hands.1 * 7)
  job.rider.saddle.x += Mm.units(@saddle.0 * 7)
  job.rider.saddle.y += Mm.units(@saddle.1 * 3)
  job.rider.rail_travel = Mm.units(@rail_travel * 15)
  job.frame.head_angle += Degrees.units(@head_angle * 9)
  job.frame.seat_angle += Degrees.units(@seat_angle * 9)
  job.frame.max_spacer_height += Mm(@max_spacer_height)

  // The range of depths is narrow, so that it often stops the post, and a model can try it all.
  job.frame.min_insertion = Mm.units(1450 + @insertion_limits)
  job.frame.max_insertion = job.frame.min_insertion + 10
  for index, count in @stems { job.truck.stems[index].count = count }
  for index, count in @spacers { job.truck.spacers[index].count = count }
  for index, count in @posts { job.truck.posts[index].count = count }
  job
}

pub type Steps = Int where 0 <= it <= 24

// Gives a Variation a steerer, and stems of several heights. Each length moves in steps of the
// thinnest spacer, so a stem's top is often exactly at its limit, or 0.1 mm to either side.
pub data Fork { steerer: Steps, hair: Few, cover: Few, clamps: [Few; 6] }

pub fn Variation.job_with(self, fork: Fork) -> Job {
  var job = @job()
  job.frame.steerer_length = Mm.units(299 + fork.steerer * 25 + fork.hair)
  job.frame.headset_cover += Mm.units(fork.cover * 25)
  for index, size in fork.clamps { job.truck.stems[index].clamp_height = Mm(30 + size * 15) }
  job
}

// These are far wider than any bike's, but keep each target within a file's 2,000 mm.
pub type Span = Mm where 0 <= it <= 400
pub type Depth = Mm where 0 <= it <= 1000
pub type Shift = Mm where -100 <= it <= 100
pub type Shim = Mm where 0.1 <= it <= 50

// Any setup on any shape of frame, where a Variation stays near the example.
pub data Fitting {
  head_angle: TubeAngle,
  stem_length: Span,
  stem_angle: StemAngle,
  is_flipped: Bool,
  spacers: [(Shim, Few); 3],
  seat_angle: TubeAngle,
  depth: Depth,
  showing: Span,
  setback: Shift,
  slide: Shift,
}

pub fn Fitting.cockpit(self) -> Cockpit {
  stack =
    @spacers.filter_map(((shim, count)) => if count > 0 { spacers(shim, count) } else { none })
  Cockpit {
    stem: Stem { ..stem("Alloy 100"), name: "Drawn", length: @stem_length, angle: @stem_angle },
    is_flipped: @is_flipped,
    spacer_height: stack.sum(size => size.thickness * size.count),
    spacers: stack,
  }
}

pub fn Fitting.seat(self) -> Seat {
  length = @depth + @showing
  drawn = Post {
    ..post("Inline 350"),
    name: "Drawn",
    length,
    setback: @setback,
    min_insertion: 0,
    max_insertion: length,
  }

  Seat { post: drawn, insertion: @depth, slide: @slide }
}

pub fn Fitting.setup(self) -> Setup { Setup { cockpit: @cockpit(), seat: @seat() } }

// The example's truck with this setup's parts added, for a rider whom they fit to 0.1 mm.
pub fn Fitting.job(self) -> Job {
  var job = example()
  Cockpit { stem: drawn_stem, is_flipped, spacer_height, spacers: stack } = @cockpit()
  Seat { post: drawn_post, insertion, slide } = @seat()
  job.frame = Frame {
    ..job.frame,
    head_angle: @head_angle,
    max_spacer_height: 300,
    seat_angle: @seat_angle,
    seat_tube: 1000,
    min_insertion: 0,
    max_insertion: 1000,
  }

  job.truck.stems.push(drawn_stem)
  job.truck.spacers += stack
  job.truck.posts.push(drawn_post)
  job.rider.rail_travel = 100
  job.rider.hands = target_at(geometry.hands_at(job.frame, drawn_stem, is_flipped, spacer_height))
  job.rider.saddle = target_at(geometry.saddle_at(job, drawn_post, insertion, slide))
  job
}

fn target_at(point: Point) -> Target {
  Target {
    x: Mm.units((point.x + 50_000_000).floor_div(100_000_000)),
    y: Mm.units((point.y + 50_000_000).floor_div(100_000_000)),
    tolerance: 0.1,
  }
}
