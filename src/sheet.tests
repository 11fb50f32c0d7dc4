import random
import ./job { Frame, Job, Mm, Stem, Target, Truck }
import ./samples { spacers }
import ./team { Bike, Bikes }

fn sheet_for(job: Job, bikes: Int) -> Text {
  render(Plan.of(List.filled(bikes, Bike { rider: job.rider, frame: job.frame }), job.truck))
}

fn list_to_take(sheet: Str) -> List<Text> {
  list = sheet.cut_text("\n\nTake from the truck:\n").1 else panic("a sheet has a list")
  list.cut_text("\n\n").0.lines().map(line => Text(line))
}

test "a stem is listed unflipped, and spacers thickest first" {
  var job = samples.example()
  job.rider.hands = Target { x: 474, y: 619.9, tolerance: 1 }
  job.truck.spacers = [spacers(5, 1), spacers(10, 1)]
  sheet = sheet_for(job, 1)
  expect sheet.contains("Stem               Alloy 110 (110.0 flipped to +6°)\n")
  expect list_to_take(sheet) == [
    "1 x stem Alloy 110 (110.0 at -6°), 40.0 high, either way up",
    "1 x spacer 10.0",
    "1 x spacer 5.0",
    "1 x post Setback 350, 27.2 x 350.0, 25.0 setback, 100.0 to 280.0 deep",
  ]
}

test "a stem's cell reads none left, whether or not one that doesn't fit is left" {
  var job = samples.example()
  job.truck.stems = [samples.stem("Track 120")]
  expect sheet_for(job, 2).count("Stem               none left\n") == 1

  job.frame.steerer_length = 85
  job.truck.stems.push(Stem { ..samples.stem("Track 110"), clamp_height: 90 })
  expect sheet_for(job, 2).count("Stem               none left\n") == 1
}

// The second bike takes the last stem after the first has found that none fits.
test "a later bike doesn't turn an earlier one's none fits into none in stock" {
  Job { rider, frame, .. } = samples.example()
  truck = Truck { stems: [samples.stem("Track 120")], spacers: [], posts: [] }
  cut = Bike { rider, frame: Frame { ..frame, steerer_length: 10 } }
  expect render(Plan.of([cut, Bike { rider, frame }], truck))
    .contains("Stem               none fits")
}

test "no name can add a line to the sheet" {
  var job = samples.example()
  lines = sheet_for(job, 1).lines().size
  job.rider.name = "Marta\nVerdict"
  job.frame.name = "Spare\nVerdict"
  job.truck.stems[4].name = "Track\n9 x spacer"
  job.truck.posts[1].name = "Setback\nMatches"
  expect sheet_for(job, 1).lines().size == lines
}

test "a bike's last line says that its steerer wasn't checked" {
  sheet = sheet_for(samples.example(), 2)
  expect sheet.contains(
    "MATCH\nThe steerer wasn't checked. This setup needs at least 75.0 of it.\n\n2. "
  )
  expect sheet.contains(
    "would be a match.\nThe steerer wasn't checked. This setup needs at least 52.5 of it.\n\nTake "
  )
}

// Parts are so few that they often run out, and some frames can't take some or any of them.
fn drawn_team(seed: u64) -> (Bikes, Truck) {
  var rng = random.new(seed)
  bikes = List.filled_by(1 + rng.below(5), _ => {
    var job = samples.example()
    job.rider.hands.tolerance = Mm.units([5, 30, 200][rng.below(3)])
    if rng.below(2) == 0 { job.frame.steerer_length = Mm(30 + rng.below(40)) }
    job.frame.post_diameter = Mm.units([272, 272, 309, 316][rng.below(4)])
    if rng.below(8) == 0 { job.frame.max_insertion = 99 }
    Bike { rider: job.rider, frame: job.frame }
  })

  var truck = samples.example().truck
  for edit stem in truck.stems {
    stem.count = if rng.below(4) == 0 { 1 } else { 0 }
    stem.clamp_height = Mm(30 + 10 * rng.below(3))
  }

  for edit post in truck.posts { post.count = rng.below(2) }
  (bikes, truck)
}

test "a bike's stem is shown only with its steerer checked, or with the least that would hold it" (
  seed: u64,
) {
  (bikes, truck) = drawn_team(seed)
  plan = Plan.of(bikes, truck)
  blocks = render(plan).split_text("\n\n").map(block => Text(block))
  for at, outcome in plan.outcomes {
    if bikes[at].frame.steerer_length is none and outcome.setup.cockpit is some(cockpit) {
      needed = samples.shortest_steerer(outcome.job, cockpit)
      expect blocks[at].ends_with(
        "\nThe steerer wasn't checked. This setup needs at least {needed} of it."
      )
    } else {
      expect not blocks[at].contains("steerer")
    }
  }
}

fn cell(sheet: Str, bike: Int, label: Str) -> Text {
  rows = sheet.lines().filter(line => line.starts_with("{label}  "))
  rows[bike].trim_prefix(label).trim()
}

test "an empty cell reads none left if the bike would get a part by itself, and else as it would then" (
  seed: u64,
) {
  (bikes, truck) = drawn_team(seed)
  sheet = render(Plan.of(bikes, truck))
  for at, bike in bikes {
    alone = render(Plan.of([bike], truck))
    expect not alone.contains("none left")
    for (label, detail) in [("Stem", "Stem clamp"), ("Seat post", "Post size")] {
      if cell(sheet, at, detail) != "-" {
        expect not cell(sheet, at, label).starts_with("none")
      } else if cell(alone, 0, detail) != "-" {
        expect cell(sheet, at, label) == "none left"
      } else {
        expect cell(sheet, at, label) == cell(alone, 0, label)
      }
    }
  }
}
