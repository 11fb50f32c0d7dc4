// The files in examples/, for every module's tests to start from.
import json
import ./job { Count, Degrees, Frame, Job, Mm, Post, Rider, Spacers, Stem, Thickness, Truck }
import ./setup { Cockpit, Seat }

pub const rider_json: [u8] = embed "../examples/rider.json"
pub const frame_json: [u8] = embed "../examples/frame.json"
pub const truck_json: [u8] = embed "../examples/truck.json"

pub fn example() -> Job {
  Job {
    rider: json.decode_strict<Rider>(rider_json),
    frame: json.decode_strict<Frame>(frame_json),
    truck: json.decode_strict<Truck>(truck_json),
  }
}

pub fn stem(name: Str) -> Stem {
  example().truck.stems.first_where(each_stem => each_stem.name == name) else panic("no such stem")
}

pub fn post(name: Str) -> Post {
  example().truck.posts.first_where(each_post => each_post.name == name) else panic("no such post")
}

pub fn spacers(thickness: Thickness, count: Count) -> Spacers { Spacers { thickness, count } }

// The setup that matches the example's rider.
pub fn cockpit() -> Cockpit {
  Cockpit {
    stem: stem("Track 120"),
    is_flipped: false,
    spacer_height: 30,
    spacers: [spacers(10, 2), spacers(5, 2)],
  }
}

pub fn seat() -> Seat {
  Seat { post: post("Setback 350"), insertion: 150, slide: -9 }
}

// Generated jobs vary the example by these, so that their parts come near the targets.
pub type Nudge = Int where -40 <= it <= 40
pub type Few = Int where 0 <= it <= 2

pub data Variation {
  hands: (Nudge, Nudge),
  saddle: (Nudge, Nudge),
  head_angle: Nudge,
  seat_angle: Nudge,
  max_spacer_height: Nudge,
  insertion_limits: Nudge,
  rail_travel: Few,
  stems: [Few; 6],
  spacers: [Few; 3],
  posts: [Few; 3],
}

pub fn Variation.job(self) -> Job {
  var job = example()
  job.rider.hands.x += Mm.units(@hands.0 * 7)
  job.rider.hands.y += Mm.units(@hands.1 * 7)
  job.rider.saddle.x += Mm.units(@saddle.0 * 7)
  job.rider.saddle.y += Mm.units(@saddle.1 * 3)
  job.rider.rail_travel = Mm.units(@rail_travel * 15)
  job.frame.head_angle += Degrees.units(@head_angle * 9)
  job.frame.seat_angle += Degrees.units(@seat_angle * 9)
  job.frame.max_spacer_height += Mm(@max_spacer_height)

  // The range of depths is narrow, so that it often stops the post, and a model can try it all.
  job.frame.min_insertion = Mm.units(1450 + @insertion_limits)
  job.frame.max_insertion = job.frame.min_insertion + 10
  for index, count in @stems { job.truck.stems[index].count = count }
  for index, count in @spacers { job.truck.spacers[index].count = count }
  for index, count in @posts { job.truck.posts[index].count = count }
  job
}
