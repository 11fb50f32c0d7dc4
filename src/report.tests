// What a report says, by subject. main.tests compares whole reports with saved ones.
//   The setup that's printed
//   Spacers
//   Parts that share a name
//   Misses and verdicts
//   Empty cells
//   Where the versions differ
//   What's said of the old calculator
//   The steerer
//   Whole millimetres
import glue
import ./job { Degrees, Rider, Target, Truck }
import ./old_calculator { OldCalculator }
import ./readback { expect_miss, length_in, read_cockpit, read_seat, read_spacers, remarks_in, row }
import ./samples { Few, Fitting, Fork, Variation, old_proposes, spacers, steerer_line }

fn report_on(job: Job) -> Text { render(Comparison.of(job)) }

// ---- The setup that's printed

// The old calculator is made to propose the drawn setup, so that any setup gets printed. The rider
// is the example's, so that it misses and the two columns differ.
test "following the printed instructions gives the setup that was measured" (fitting: Fitting) {
  var job = fitting.job()
  job.rider = Rider { ..samples.example().rider, rail_travel: job.rider.rail_travel }
  old_setup = fitting.setup()
  old_proposes(old_setup, believed_hands_miss: 0.0)
  comparison = Comparison.of(job)
  report = render(comparison)
  for version, setup in [old_setup, comparison.new_setup] {
    var measured = copy setup.cockpit else panic("the truck has a stem")
    measured.spacers = sorted_into_piles(measured.spacers)
    cockpit = read_cockpit(report, version, job.truck)
    seat = read_seat(report, version, job.truck)
    expect cockpit == measured and seat == setup.seat
    expect_miss(row(report, "Hands miss by")[version], geometry.hands_miss(job, cockpit))
    expect_miss(row(report, "Saddle misses by")[version], geometry.saddle_miss(job, seat))
  }
}

test "a flipped stem is shown with the angle that it has on the bike" {
  var job = samples.example()
  job.rider.hands.x = 478.5
  job.rider.hands.y = 605.6
  report = report_on(job)
  expect row(report, "Stem") == List.filled(2, Text("Alloy 110 (110.0 flipped to +6°)"))
  expect row(report, "Spacers") == ["none", "none"]
  expect report.contains("Both versions choose the same setup.")
}

test "the new version takes the first of two stems that put the hands in one place" {
  report = report_on(samples.tied_stems_job())
  expect row(report, "Stem") == ["Second (110.0 at -20°)", "First (110.0 at -20°)"]
  expect row(report, "Spacers") == ["15.0 = 1 x 10.0 + 1 x 5.0", "20.0 = 2 x 10.0"]
  expect report.contains("The versions differ in: stem, spacers.\n")
}

test "a saddle is printed as forward, back or centred" {
  (x, words) = each((-212, "5.0 forward"), (-217, "centred"), (-222, "5.0 back"))
  var job = samples.example()
  job.rider.saddle.x = Mm(x)
  job.truck.posts = [samples.post("Setback 350")]
  expect row(report_on(job), "Saddle on rails") == [words, words]
}

test "neither a name nor an error can add a line to the report" {
  var job = samples.example()
  job.rider.name = "Marta\nVerdict"
  job.truck.stems[4].name = "Track\nVerdict"
  OldCalculator.calculate.answer_next(:failed(glue.LibraryError { message: "oops\nVerdict" }))
  expect report_on(job).lines().count(line => line.starts_with("Verdict")) == 1
}

// ---- Spacers

test "a size of spacer that's on several lines of the truck is listed once" {
  var job = samples.example()
  job.truck.spacers = [spacers(5, 2), spacers(10, 1), spacers(5, 2)]
  expect row(report_on(job), "Spacers") == List.filled(2, Text("30.0 = 1 x 10.0 + 4 x 5.0"))
}

test "each size is listed once, thickest first, however the truck's lines are split" (
  variation: Variation,
  lines: [(Few, Few); 6],
) {
  var job = variation.job()
  job.truck.stems[4].count = 1
  job.truck.spacers = lines[..].map(((size, count)) => spacers(Mm.units(25 << size), count))
  comparison = Comparison.of(job)
  :answered(answer) = comparison.old_outcome else panic("the old calculator should obey the rules")
  report = render(comparison)
  for version, setup in [answer.setup, comparison.new_setup] {
    chosen = setup.cockpit else panic("the truck has a stem")
    listed = read_cockpit(report, version, job.truck)
    expect listed.spacers == sorted_into_piles(chosen.spacers)
    expect listed.spacers.sum(size => size.thickness * size.count) == listed.spacer_height
  }
}

// Takes the spacers one at a time, and puts each on the pile for its size.
fn sorted_into_piles(lines: [Spacers]) -> List<Spacers> {
  var piles = Map<Thickness, Int>()
  for line in lines {
    for _ in 0..line.count { piles.increment(line.thickness) }
  }

  piles
    .map((thickness, count) => spacers(thickness, count))
    .sorted_by(pile => -pile.thickness.units)
}

// ---- Parts that share a name

// Returns the cells that tell a mechanic what to fit, if the old calculator proposes `setup`.
fn instructions_for(job: Job, setup: Setup) -> List<Text> {
  old_proposes(setup)
  report = report_on(job)
  expect row(report, "Verdict")[0] != "-"
  table_rows = report.cut_text("New geometry\n").1 else panic("the table has a heading")
  table_rows.cut_text("Hands miss by").0.lines().map(line => row(line, "")[0])
}

test "posts that share a name are told apart by their size" {
  var job = samples.example()
  for edit post in job.truck.posts { post.name = "Team post" }
  expect row(report_on(job), "Post size") == List.filled(2, Text("27.2 x 350.0, 25.0 setback"))
}

// On the example's 30 mm of spacers, the taller stem would put the hands 5 mm out.
test "stems that share a name and a size are told apart by their clamps" {
  var job = samples.example()
  cockpit = samples.cockpit()
  taller = Cockpit { ..cockpit, stem: Stem { ..cockpit.stem, clamp_height: 50 } }
  job.truck.stems.push(taller.stem)
  expect instructions_for(job, Setup { cockpit, seat: none })
    != instructions_for(job, Setup { cockpit: taller, seat: none })
}

// Only one of them may be fitted as little as 110 mm deep.
test "posts that share a name and a size are told apart by their limits" {
  var job = samples.example()
  seat = samples.seat()
  stricter = Seat { ..seat, post: Post { ..seat.post, min_insertion: 120 } }
  job.truck.posts.push(stricter.post)
  expect instructions_for(job, Setup { cockpit: none, seat })
    != instructions_for(job, Setup { cockpit: none, seat: stricter })
}

// Each twin differs in any choice of the fields that bear on fitting it.
test "stems are printed alike only if either can be fitted for the other" (
  stem: Stem,
  other: Stem,
) {
  first = Stem { ..stem, name: "Twin", count: 1 }
  twin = Stem {
    name: first.name,
    length: each(stem.length, other.length),
    angle: each(stem.angle, other.angle),
    clamp_height: each(stem.clamp_height, other.clamp_height),
    can_flip: each(false, true),
    count: 1,
  }

  var job = samples.example()
  job.truck = Truck { ..job.truck, stems: [first, twin], posts: [] }
  printed = job.truck.stems.map(part => {
    instructions_for(job, Setup {
      cockpit: Cockpit { ..samples.cockpit(), stem: part },
      seat: none,
    })
  })

  expect (printed[0] == printed[1]) == (first == twin)
}

test "posts are printed alike only if either can be fitted for the other" (fitting: Fitting) {
  seat = fitting.seat()
  first = seat.post
  twin = Post {
    name: first.name,
    diameter: first.diameter,
    length: first.length + each(0, 0.1),
    setback: each(first.setback, fitting.slide),
    min_insertion: each(first.min_insertion, seat.insertion),
    max_insertion: each(first.max_insertion, seat.insertion),
    count: 1,
  }

  var job = fitting.job()
  job.truck = Truck { stems: [], spacers: [], posts: [first, twin] }
  printed = job.truck.posts.map(post => {
    instructions_for(job, Setup { cockpit: none, seat: Seat { ..seat, post } })
  })

  expect (printed[0] == printed[1]) == (first == twin)
}

// ---- Misses and verdicts

expect describe_miss(Miss { forward: 0, up: 0 }) == "0.0"
expect describe_miss(Miss { forward: 49_999_999, up: -49_999_999 }) == "0.1"

expect describe_miss(Miss { forward: -3_000_000_000, up: 4_000_000_000 })
  == "5.0 (3.0 back, 4.0 high)"

expect describe_miss(Miss { forward: 50_000_000, up: -1_049_999_999 })
  == "1.1 (0.1 forward, 1.0 low)"

test "the printed spacers add up, and the printed misses give the verdict" (variation: Variation) {
  job = variation.job()
  report = report_on(job)
  for version in 0..2 {
    if row(report, "Spacers")[version] != "-" {
      (height, listed) = read_spacers(report, version)
      expect listed.sum(size => size.thickness * size.count) == height
    }

    hands = row(report, "Hands miss by")[version]
    saddle = row(report, "Saddle misses by")[version]
    is_near = hands != "-" and saddle != "-" and length_in(hands) <= 3 and length_in(saddle) <= 2
    expect row(report, "Verdict")[version] == if is_near { "MATCH" } else { "no match" }
  }
}

test "the old calculator's belief doesn't make its setup a match" {
  report = report_on(samples.example())
  expect row(report, "Hands miss by") == ["10.5 (10.4 back, 0.7 low)", "0.8 (0.4 back, 0.6 low)"]
  expect row(report, "Verdict") == ["no match", "MATCH"]
  expect remarks_in(report) == ["The versions differ in: stem.", belief(1.6), steerer_line]
}

// ---- Empty cells

test "an empty truck matches nothing" {
  report =
    report_on(Job { ..samples.example(), truck: Truck { stems: [], spacers: [], posts: [] } })
  expect row(report, "Stem") == ["none in stock", "none in stock"]
  expect row(report, "Seat post") == ["none fits", "none fits"]
  expect row(report, "Verdict") == ["no match", "no match"]
  expect report.ends_with("Both versions choose the same setup.\n")
}

test "half a setup is shown, with dashes for the other half" {
  var job = samples.example()
  job.truck.stems = []
  report = report_on(job)
  expect row(report, "Spacers") == ["-", "-"] and row(report, "Hands miss by") == ["-", "-"]
  expect read_seat(report, each(0, 1), job.truck) == samples.seat()
  expect row(report, "Verdict") == ["no match", "no match"]
}

// The cover and any of the example's clamps come to 48 mm.
test "if the steerer can't hold any stem that's in stock, none fits" {
  var job = samples.example()
  job.frame.steerer_length = 45
  expect row(report_on(job), "Spacers") == ["-", "none"]

  job.frame.steerer_length = 44.9
  job.truck.stems[2].clamp_height = each(40, 30)  // This one is out of stock.
  report = report_on(job)
  expect row(report, "Stem") == ["-", "none fits"]
  expect row(report, each("Stem clamp", "Spacers", "Hands miss by")) == ["-", "-"]
  expect read_seat(report, 1, job.truck) == samples.seat()
  expect row(report, "Verdict") == ["-", "no match"]
}

test "stems that are listed but used up are none in stock, whatever the steerer" {
  var job = samples.example()
  job.frame.steerer_length = each(none, 0, 85)
  for edit stem in job.truck.stems { stem.count = 0 }
  expect row(report_on(job), "Stem") == ["none in stock", "none in stock"]
}

// ---- Where the versions differ

// Returns the line that compares the versions, if the old calculator proposes `setup`.
fn summary_against(job: Job, setup: Setup) -> Text {
  old_proposes(setup)
  [summary, warning] = remarks_in(report_on(job)) else panic("there should be two remarks")
  expect warning == steerer_line
  summary
}

test "the summary names each thing that differs, and nothing else" {
  var cockpit = samples.cockpit(), seat = samples.seat(), changed = List<Str>()
  if each(false, true) {
    cockpit.stem = samples.stem("Track 130")
    changed.push("stem")
  }

  if each(false, true) {
    // One of these is another height, and the other is the same height from other spacers.
    cockpit.spacers = [spacers(10, 2), spacers(5, 1), spacers(2.5, each(1, 2))]
    cockpit.spacer_height = cockpit.spacers.sum(size => size.thickness * size.count)
    changed.push("spacers")
  }

  if each(false, true) {
    seat.post = samples.post("Inline 350")
    changed.push("seat post")
  }

  if each(false, true) {
    seat.insertion = 150.1
    changed.push("post depth")
  }

  if each(false, true) {
    seat.slide = 9
    changed.push("saddle on rails")
  }

  expect summary_against(samples.example(), Setup { cockpit, seat })
    == if changed.is_empty() {
      "Both versions choose the same setup."
    } else {
      "The versions differ in: {changed.join(", ")}."
    }
}

// The old calculator takes both from the second line, and the new version one from each.
test "the same spacers aren't a difference, whichever lines of the truck they come from" {
  var job = samples.example()
  job.rider.hands = Target { x: 484.6, y: 572.2, tolerance: 3 }
  job.truck.spacers = [spacers(5, 1), spacers(5, 3)]
  report = report_on(job)
  expect row(report, "Spacers") == ["10.0 = 2 x 5.0", "10.0 = 2 x 5.0"]
  expect report.contains("Both versions choose the same setup.")

  cockpit = Cockpit {
    ..samples.cockpit(),
    spacers: [spacers(5, 2), spacers(2.5, 0), spacers(10, 2)],
  }

  expect summary_against(samples.example(), Setup { cockpit, seat: samples.seat() })
    == "Both versions choose the same setup."
}

test "a saddle that's out of the rails' reach doesn't make the versions differ in depth" {
  var job = samples.example()
  job.rider.saddle.x = -232
  report = report_on(job)
  expect row(report, "Post depth") == List.filled(2, Text("149.2 in, 200.8 showing"))
  expect report.contains("The versions differ in: stem.\n")
}

test "the same stem the other way up is a difference" {
  var job = samples.example()
  job.truck.stems[4].can_flip = true
  cockpit = Cockpit { ..samples.cockpit(), stem: job.truck.stems[4], is_flipped: true }
  expect summary_against(job, Setup { cockpit, seat: samples.seat() })
    == "The versions differ in: stem."
}

test "a half that only one version proposes differs in all of its parts" {
  expect summary_against(samples.example(), Setup { cockpit: none, seat: samples.seat() })
    == "The versions differ in: stem, spacers."
  expect summary_against(samples.example(), Setup { cockpit: samples.cockpit(), seat: none })
    == "The versions differ in: seat post, post depth, saddle on rails."
}

// ---- What's said of the old calculator

test "nothing of a withheld setup is shown" {
  setup = Setup {
    cockpit: Cockpit { ..samples.cockpit(), stem: samples.stem("Alloy 120") },
    seat: none,
  }

  old_proposes(setup, believed_hands_miss: 0.0)
  report = report_on(samples.example())
  expect not report.contains("Alloy 120") and row(report, "Verdict") == ["-", "MATCH"]
  expect remarks_in(report)
    == ["The old calculator's setup isn't shown, because its stem isn't in stock.", steerer_line]
}

fn belief(miss: Mm) -> Text {
  "The old calculator, with upright spacers, expects its hands to miss by {miss}."
}

fn expect_belief(report: Str, miss: Mm) {
  [_, believed, warning] = remarks_in(report) else panic("there should be three remarks")
  expect believed == belief(miss) and warning.starts_with("The steerer wasn't checked. ")
}

fn expect_belief_as_measured(job: Job) {
  report = report_on(job)
  measured = length_in(row(report, "Hands miss by")[0])
  expect_belief(report, measured)
}

// With no spacers the two geometries agree, and these hands are 3.02 mm out.
test "a miss that the old calculator expects outside the tolerance doesn't look inside it" {
  var job = samples.example()
  job.truck.spacers = []
  job.rider.hands = Target { x: 490.6, y: 562.7, tolerance: 3 }
  report = report_on(job)
  expect row(report, "Hands miss by")[0] == "3.1 (3.0 back)"
  expect_belief(report, 3.1)
}

test "with no spacers, the old calculator expects the miss that's measured" (variation: Variation) {
  var job = Variation { ..variation, spacers: [0, 0, 0] }.job()
  job.truck.stems[0].count = 1
  expect_belief_as_measured(job)
}

// The hands are at (486, 563), so each miss is a whole number of tenths, which floats can't hold.
test "an expected miss that needs no rounding gets none" {
  var job = samples.example()
  job.frame.head_angle = 90
  job.truck = Truck {
    stems: [Stem { ..samples.stem("Alloy 100"), angle: 0 }],
    spacers: [],
    posts: [],
  }

  job.rider.hands = Target { x: 486 + Mm.units(each(0..=30)), y: 563, tolerance: 3 }
  expect_belief_as_measured(job)
}

// ---- The steerer

test "a stem isn't raised off the steerer to make a match" {
  report = report_on(samples.tall_stem_job())
  expect row(report, "Spacers") == ["-", "20.0 = 2 x 10.0"]
  expect row(report, "Hands miss by") == ["-", "19.5 (5.6 forward, 18.6 low)"]
  expect row(report, "Verdict") == ["-", "no match"]
  expect report.ends_with(
    "\nThe old calculator's setup isn't shown, because its stem is too high for the steerer.\n"
  )
}

test "without a steerer's length, only the spacer limit stops a tall stem" {
  var job = samples.tall_stem_job()
  job.frame.steerer_length = none
  report = report_on(job)
  expect row(report, "Spacers")
    == ["37.5 = 2 x 10.0 + 3 x 5.0 + 1 x 2.5", "40.0 = 2 x 10.0 + 3 x 5.0 + 2 x 2.5"]
  expect row(report, "Verdict") == ["MATCH", "MATCH"]
}

test "a stem that's further off is the match if the steerer can't hold the nearest" {
  var job = samples.tall_stem_job()
  job.rider.hands.x = 484
  job.truck.stems.push(Stem { ..samples.stem("Track 120"), name: "Road 120", angle: -10 })
  report = report_on(job)
  expect row(report, "Stem") == ["-", "Road 120 (120.0 at -10°)"]
  expect row(report, "Spacers") == ["-", "35.0 = 2 x 10.0 + 3 x 5.0"]
  expect row(report, "Hands miss by") == ["-", "2.2 (2.0 forward, 0.7 high)"]
  expect row(report, "Verdict") == ["-", "MATCH"]
}

// Returns the height of the stem's top above the head tube, if a column has a stem.
fn printed_top(job: Job, report: Str, version: Int) -> Mm? {
  if row(report, "Spacers")[version] == "-" { return none }
  cockpit = read_cockpit(report, version, job.truck)
  stack = cockpit.spacers.sum(size => size.thickness * size.count)
  job.frame.headset_cover + stack + cockpit.stem.clamp_height
}

test "each column keeps its stem unless the steerer can't hold it" (
  variation: Variation,
  fork: Fork,
) {
  var job = variation.job_with(fork)
  steerer = job.frame.steerer_length else panic("a fork has a length")
  report = report_on(job)
  job.frame.steerer_length = none
  unlimited = report_on(job)
  for version in 0..2 {
    if printed_top(job, report, version) is some(top) { expect top <= steerer + 3 }

    if printed_top(job, unlimited, version) is some(top) and top > steerer + 3 {
      if version == 0 {
        expect report.ends_with("its stem is too high for the steerer.\n")
      }
    } else {
      for label in ["Stem", "Spacers", "Verdict"] {
        expect row(report, label)[version] == row(unlimited, label)[version]
      }
    }
  }
}

test "the report says that the steerer wasn't checked, and how much the example needs" {
  expect report_on(samples.example())
    .ends_with("by 1.6.\nThe steerer wasn't checked. The new setup needs at least 75.0 of it.\n")
}

// The smallest clamps and covers come to less than the gap under the top cap.
test "a new stem is shown only with its steerer checked, or with the least that would hold it" (
  variation: Variation,
  fork: Fork,
) {
  var job = variation.job_with(fork)
  if each(false, true) { job.frame.steerer_length = none }
  if each(false, true) {
    job.frame.headset_cover = Mm.units(fork.hair)
    for edit stem in job.truck.stems { stem.clamp_height = Mm.units(20 + fork.steerer) }
  }

  broken = Setup { cockpit: none, seat: Seat { ..samples.seat(), insertion: 0 } }
  if each(none, Setup { cockpit: none, seat: none }, broken) is some(setup) {
    old_proposes(setup)
  } else {
    OldCalculator.calculate.answer_next(:timed_out)
  }

  report = report_on(job)
  if job.frame.steerer_length is not none or row(report, "Spacers")[1] == "-" {
    expect not report.contains("wasn't checked")
    return
  }

  needed = samples.shortest_steerer(job, read_cockpit(report, 1, job.truck))
  expect report.ends_with(
    "\nThe steerer wasn't checked. The new setup needs at least {needed} of it.\n"
  )
}

// ---- Whole millimetres

fn report_in_whole_mm(job: Job) -> Text {
  var comparison = Comparison.of(job)
  comparison.round_to_whole_mm()
  render(comparison)
}

test "in whole millimetres, the parts are the same and the miss is the printed setting's" (
  variation: Variation,
  tolerance: samples.Steps,
) {
  var job = variation.job()
  job.rider.hands.tolerance = 100
  job.rider.saddle.tolerance = Mm.units(tolerance)
  job.truck.posts[1].count = 1
  (exact, rounded) = (report_on(job), report_in_whole_mm(job))
  for label in ["Stem", "Stem clamp", "Spacers", "Seat post", "Post size", "Hands miss by"] {
    expect row(rounded, label) == row(exact, label)
  }

  expect row(rounded, "Verdict") == row(exact, "Verdict")
  for version in 0..2 {
    seat = read_seat(rounded, version, job.truck)
    expect rules.fault_in(job, Setup { cockpit: none, seat }) is none
    expect_miss(row(rounded, "Saddle misses by")[version], geometry.saddle_miss(job, seat))

    if length_in(row(exact, "Saddle misses by")[version]) > job.rider.saddle.tolerance {
      expect seat.insertion.units % 10 == 0 and seat.slide.units % 10 == 0
    }
  }
}

test "rounding costs neither version its match" {
  var job = samples.example()
  job.rider.hands.tolerance = 11
  job.rider.saddle = Target { x: -224.5, y: 710.6, tolerance: 0.4 }
  expect row(report_on(job), "Verdict") == ["MATCH", "MATCH"]

  report = report_in_whole_mm(job)
  expect row(report, "Post depth") == ["147.3 in, 202.7 showing", "147.3 in, 202.7 showing"]
  expect row(report, "Saddle on rails") == ["7.0 back", "7.0 back"]
  expect row(report, "Saddle misses by") == ["0.3 (0.2 back)", "0.3 (0.2 back)"]
  expect row(report, "Verdict") == ["MATCH", "MATCH"]
  expect report.contains("The versions differ in: stem.\n")
}

test "whatever the hands do, rounding keeps each saddle within tolerance, and the same differences" (
  variation: Variation,
  tolerance: samples.Steps,
) {
  var job = Variation {
    ..variation,
    saddle: (variation.saddle.0 / 8, variation.saddle.1 / 4),
    seat_angle: 0,
  }.job()

  job.rider.rail_travel = 12
  job.rider.hands.tolerance = each(0, 100)
  job.rider.saddle.tolerance = Mm.units(tolerance / 3)
  job.truck.posts[1].count = 1
  (exact, rounded) = (report_on(job), report_in_whole_mm(job))
  for version in 0..2 {
    if length_in(row(exact, "Saddle misses by")[version]) <= job.rider.saddle.tolerance {
      expect length_in(row(rounded, "Saddle misses by")[version]) <= job.rider.saddle.tolerance
    }
  }

  // The verdicts and all below them are the same, however wide the columns are.
  expect rounded.cut_text("\nVerdict").1?.words().list()
    == exact.cut_text("\nVerdict").1?.words().list()
}

// The new version's seat is 150.0 in and 9.0 back.
test "in whole millimetres, the versions differ only if their printed settings do" {
  cases: List<(Mm, Mm, Str)> = [
    (150.4, -9.5, "Both versions choose the same setup."),
    (150.5, -9, "The versions differ in: post depth."),
    (149.5, -8.5, "The versions differ in: saddle on rails."),
  ]

  (insertion, slide, summary) = each(cases)
  setup = Setup { cockpit: samples.cockpit(), seat: Seat { ..samples.seat(), insertion, slide } }
  old_proposes(setup)
  expect remarks_in(report_in_whole_mm(samples.example())) == [summary, steerer_line]
}

test "rounding doesn't excuse an old setup that breaks a rule" {
  setup = Setup { cockpit: none, seat: Seat { ..samples.seat(), insertion: 99.9 } }
  old_proposes(setup)
  expect remarks_in(report_in_whole_mm(samples.example())) == [
    "The old calculator's setup isn't shown, because too little of its seat post is in the frame.",
    steerer_line,
  ]
}
