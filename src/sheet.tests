import ./job { Frame, Job, Stem, Target, Truck }
import ./samples { spacers }
import ./team { Bike }

fn sheet_for(job: Job, bikes: Int) -> Text {
  render(Plan.of(List.filled(bikes, Bike { rider: job.rider, frame: job.frame }), job.truck))
}

fn list_to_take(sheet: Str) -> List<Text> {
  list = sheet.cut_text("\n\nTake from the truck:\n").1 else panic("a sheet has a list")
  list.cut_text("\n\n").0.lines().map(line => Text(line))
}

test "a stem is listed unflipped, and spacers thickest first" {
  var job = samples.example()
  job.rider.hands = Target { x: 474, y: 619.9, tolerance: 1 }
  job.truck.spacers = [spacers(5, 1), spacers(10, 1)]
  sheet = sheet_for(job, 1)
  expect sheet.contains("Stem               Alloy 110 (110.0 flipped to +6°)\n")
  expect list_to_take(sheet) == [
    "1 x stem Alloy 110 (110.0 at -6°), 40.0 high, either way up",
    "1 x spacer 10.0",
    "1 x spacer 5.0",
    "1 x post Setback 350, 27.2 x 350.0, 25.0 setback, 100.0 to 280.0 deep",
  ]
}

test "a stem's cell goes by what's left when its bike's turn comes" {
  var job = samples.example()
  job.truck.stems = [samples.stem("Track 120")]
  expect sheet_for(job, 2).count("Stem               none in stock\n") == 1

  job.frame.steerer_length = 85
  job.truck.stems.push(Stem { ..samples.stem("Track 110"), clamp_height: 90 })
  expect sheet_for(job, 2).count("Stem               none fits\n") == 1
}

// The second bike takes the last stem after the first has found that none fits.
test "a later bike doesn't turn an earlier one's none fits into none in stock" {
  Job { rider, frame, .. } = samples.example()
  truck = Truck { stems: [samples.stem("Track 120")], spacers: [], posts: [] }
  cut = Bike { rider, frame: Frame { ..frame, steerer_length: 10 } }
  expect render(Plan.of([cut, Bike { rider, frame }], truck))
    .contains("Stem               none fits")
}

test "no name can add a line to the sheet" {
  var job = samples.example()
  lines = sheet_for(job, 1).lines().size
  job.rider.name = "Marta\nVerdict"
  job.frame.name = "Spare\nVerdict"
  job.truck.stems[4].name = "Track\n9 x spacer"
  job.truck.posts[1].name = "Setback\nMatches"
  expect sheet_for(job, 1).lines().size == lines
}

test "a bike's last line says that its steerer wasn't checked" {
  sheet = sheet_for(samples.example(), 2)
  expect sheet.contains(
    "MATCH\nThe steerer wasn't checked. This setup needs at least 75.0 of it.\n\n2. "
  )
  expect sheet.contains(
    "would be a match.\nThe steerer wasn't checked. This setup needs at least 52.5 of it.\n\nTake "
  )
}
