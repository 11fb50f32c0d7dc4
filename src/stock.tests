import ./samples { posts, spacers, stems }

test "alike lines add up, at the place of the first that's in stock" {
  truck = Truck {
    stems: [stems("Track 110", 0), stems("Track 120", 1), stems("Track 110", 2)]
      + [stems("Track 120", 3), stems("Track 130", 0)],
    spacers: [spacers(10, 0), spacers(5, 1), spacers(10, 2), spacers(5, 1)],
    posts: [posts("Setback 350", 1), posts("Inline 350", 1), posts("Setback 350", 1)],
  }

  expect Stock.of(truck).truck() == Truck {
    stems: [stems("Track 120", 4), stems("Track 110", 2)],
    spacers: [spacers(5, 2), spacers(10, 2)],
    posts: [posts("Setback 350", 2), posts("Inline 350", 1)],
  }
}

test "lines that differ in anything else stay apart" {
  stem = samples.stem("Track 120")
  other = each(
    Stem { ..stem, name: "Twin" },
    Stem { ..stem, clamp_height: 41 },
    Stem { ..stem, can_flip: true },
  )

  post = samples.post("Inline 350")
  truck = Truck {
    stems: [stem, other],
    spacers: [],
    posts: [post, Post { ..post, min_insertion: 101 }],
  }

  expect Stock.of(truck).truck() == truck
}

test "the largest counts can be added up" {
  plenty = spacers(5, Int.max_value())
  expect Stock.of(Truck { stems: [], spacers: [plenty, plenty], posts: [] }).truck().spacers
    == [plenty]
}

test "what's handed out leaves the stock, and is listed as taken" {
  whole = Stock.of(samples.example().truck)
  var left = copy whole
  expect left.taken_since(whole).is_empty()

  left.hand_out(Setup { cockpit: samples.cockpit(), seat: samples.seat() })
  left.hand_out(Setup { cockpit: none, seat: samples.seat() })
  expect left.truck().spacers == [spacers(10, 0), spacers(5, 1), spacers(2.5, 2)]
  expect left.taken_since(whole) == [
    Line { part: Part.of_stem(samples.stem("Track 120")), count: 1 },
    Line { part: :spacer(10), count: 2 },
    Line { part: :spacer(5), count: 2 },
    Line { part: Part.of_post(samples.post("Setback 350")), count: 2 },
  ]
}
