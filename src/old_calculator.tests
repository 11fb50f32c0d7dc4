// These tests call the real Python, in its sandbox.
import ./job { Spacers, Truck }
import ./samples
import ./setup { Cockpit, Seat }

fn answer_to(job: Job) -> Answer {
  :ok(answer) = OldCalculator.calculate(job) else panic("the calculator should answer")
  answer
}

test "it chooses parts for the example" {
  answer = answer_to(samples.example())
  expect answer.setup.cockpit == Cockpit {
    stem: samples.stem("Track 110"),
    is_flipped: false,
    spacer_height: 30,
    spacers: [Spacers { thickness: 10, count: 2 }, Spacers { thickness: 5, count: 2 }],
  }

  expect answer.setup.seat == Seat { post: samples.post("Setback 350"), insertion: 150, slide: -9 }

  // With no spacers, that stem puts the hands at (487.58, 562.66). Raised 30 mm straight up, they
  // would be 1.42 mm behind the target and 0.66 mm above it.
  expect answer.believed_hands_miss?.to_fixed(2) == "1.57"
}

test "it proposes nothing from an empty truck" {
  job = Job { ..samples.example(), truck: Truck { stems: [], spacers: [], posts: [] } }
  expect answer_to(job)
    == Answer { setup: Setup { cockpit: none, seat: none }, believed_hands_miss: none }
}
