// The files in examples/, for every module's tests to start from.
import json
import ./job { Frame, Job, Post, Rider, Stem, Truck }

pub const rider_json: [u8] = embed "../examples/rider.json"
pub const frame_json: [u8] = embed "../examples/frame.json"
pub const truck_json: [u8] = embed "../examples/truck.json"

pub fn example() -> Job {
  Job {
    rider: json.decode_strict<Rider>(rider_json),
    frame: json.decode_strict<Frame>(frame_json),
    truck: json.decode_strict<Truck>(truck_json),
  }
}

pub fn stem(name: Str) -> Stem {
  example().truck.stems.first_where(each_stem => each_stem.name == name) else panic("no such stem")
}

pub fn post(name: Str) -> Post {
  example().truck.posts.first_where(each_post => each_post.name == name) else panic("no such post")
}
