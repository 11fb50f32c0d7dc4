// The files in examples/, for every module's tests to start from.
import json
import ./job { Count, Frame, Job, Post, Rider, Spacers, Stem, Thickness, Truck }
import ./setup { Cockpit, Seat }

pub const rider_json: [u8] = embed "../examples/rider.json"
pub const frame_json: [u8] = embed "../examples/frame.json"
pub const truck_json: [u8] = embed "../examples/truck.json"

pub fn example() -> Job {
  Job {
    rider: json.decode_strict<Rider>(rider_json),
    frame: json.decode_strict<Frame>(frame_json),
    truck: json.decode_strict<Truck>(truck_json),
  }
}

pub fn stem(name: Str) -> Stem {
  example().truck.stems.first_where(each_stem => each_stem.name == name) else panic("no such stem")
}

pub fn post(name: Str) -> Post {
  example().truck.posts.first_where(each_post => each_post.name == name) else panic("no such post")
}

pub fn spacers(thickness: Thickness, count: Count) -> Spacers { Spacers { thickness, count } }

// The setup that matches the example's rider.
pub fn cockpit() -> Cockpit {
  Cockpit {
    stem: stem("Track 120"),
    is_flipped: false,
    spacer_height: 30,
    spacers: [spacers(10, 2), spacers(5, 2)],
  }
}

pub fn seat() -> Seat {
  Seat { post: post("Setback 350"), insertion: 150, slide: -9 }
}
