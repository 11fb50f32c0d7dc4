// Whole runs of the program, by subject.
//   Refused arguments and files
//   One bike: the report and the exit code
//   One bike: an old calculator that fails or breaks a rule
//   A team: its size
//   A team: who gets which parts
//   A team: ties
//   A team: empty cells
//   Whole millimetres: the nearest
//   Whole millimetres: the limits
//   Whole millimetres: the saddle's tolerance
import glue
import sim
import system { FakeDisk, FakeEnv, FakeLog, FakeStdout }
import ./job { Degrees, Job, Length, Mm, Offset, Post, Stem, Target, TubeAngle }
import ./old_calculator { OldCalculator }
import ./samples { frame_json, posts, rider_json, spacers, steerer_line, truck_json }

const example_report: [u8] = embed "../examples/report.txt"

fn example_files() -> FakeDisk {
  var disk = FakeDisk.new()
  disk.files["rider"] = copy rider_json
  disk.files["frame"] = copy frame_json
  disk.files["truck"] = copy truck_json
  disk
}

fn example_arguments() -> FakeEnv {
  var env = FakeEnv.new()
  env.arguments = ["rider", "frame", "truck"]
  env
}

// Each test runs the example, but for the arguments and the files that it changes.
with Env = example_arguments(),
  Fs, Disk = example_files(),
  Log = FakeLog.new(),
  Stdout, Console = FakeStdout.new()

fn team_of(bikes: Int) -> List<Text> {
  ["--team"] + List.filled_by(2 * bikes, at => Text(["rider", "frame"][at % 2])) + ["truck"]
}

// What whole runs print is saved in test/reports for one bike, and in test/sheets for a team.
const reports = embed "../test/reports/"
const sheets = embed "../test/sheets/"

// Writes a file for each rider and frame and for the truck, and runs the program on them.
fn run_on(
  options: List<Text>,
  bikes: [(Rider, Frame)],
  truck: Truck = samples.example().truck,
) -> u8 {
  Env.arguments = options
  for at, (rider, frame) in bikes {
    Fs.files["rider{at}"] = json.encode(rider).into_bytes()
    Fs.files["frame{at}"] = json.encode(frame).into_bytes()
    Env.arguments += ["rider{at}", "frame{at}"]
  }

  Fs.files["truck"] = json.encode(truck).into_bytes()
  Env.arguments.push("truck")
  main()
}

fn expect_printed(folder: [(Str, [u8])], name: Str) {
  (_, saved) = folder.first_where(file => file.0 == "{name}.txt") else panic("no such file")
  expect Stdout.out == saved
}

type Place = (Offset, Offset)

fn rider_at(name: Str, hands: Place, tolerance: Length, saddle: Place = (-226, 708)) -> Rider {
  Rider {
    ..samples.example().rider,
    name,
    hands: Target { x: hands.0, y: hands.1, tolerance },
    saddle: Target { x: saddle.0, y: saddle.1, tolerance: 2 },
  }
}

fn marta() -> Rider { samples.example().rider }
fn spare_54() -> Frame { samples.example().frame }

fn spare_56() -> Frame {
  Frame { ..spare_54(), name: "Spare 56", reach: 392, stack: 555, head_angle: 73, seat_tube: 520 }
}

fn seated_at(name: Str, saddle: Place) -> Rider { rider_at(name, (489, 592), 3, saddle) }
fn ines() -> Rider { seated_at("Ines Roca", (-224.5, 710.6)) }

// ---- Refused arguments and files

test "a missing file or operand, or files in the wrong order, exit with 2" {
  Env.arguments = each(["rider", "frame", "van"], ["rider", "frame"], ["frame", "rider", "truck"])
  expect main() == 2 and Stdout.out == ""
}

test "without --team, a second bike is refused as too many arguments" {
  Env.arguments = team_of(2)[1..].map(argument => argument)
  expect main() == 2 and Log.lines.any(line => line.contains("too many arguments for RIDER"))
}

test "no bikes, nine, a rider without a frame or a bad file exit with 2 and no sheet" {
  (arguments, message) = each(
    (team_of(0), "a rider and a frame for each bike"),
    (["--team"], "a rider and a frame for each bike"),
    (team_of(9), "at most eight"),
    (["--team", "rider", "truck"], "a rider and a frame for each bike"),
    (["--team", "rider", "frame", "rider", "truck"], "a rider and a frame for each bike"),
    (["--team", "rider", "frame", "frame", "rider", "truck"], "frame: "),
    (["--team", "rider", "frame", "van"], "van"),
  )

  Env.arguments = arguments
  expect main() == 2 and Stdout.out == "" and Log.lines.any(line => line.contains(message))
}

test "a misspelled field is refused, and its file is named" {
  Fs.files["truck"] = truck_json.replace("can_flip", "canflip")
  expect main() == 2 and Stdout.out == ""
  expect Log.lines.any(
    line => line.starts_with(`same-position: truck: "stems[0]": line 3: canflip`)
  )
}

test "a steerer's length that can't be right exits with 2" {
  Fs.files["frame"] = samples.frame_json_with_steerer("-1")
  expect main() == 2 and Stdout.out == ""
  expect Log.lines.any(line => line.contains("steerer_length"))
}

test "a later bike's bad frame is named, and there's no sheet" {
  Fs.files["bent.json"] = frame_json.replace("72.5", "95")
  Env.arguments = ["--team", "rider", "frame", "rider", "bent.json", "truck"]
  expect main() == 2 and Stdout.out == "" and Log.lines.any(line => line.contains("bent.json"))
}

// ---- One bike: the report and the exit code

test "a match exits with 0" {
  expect main() == 0 and Stdout.out == example_report and Log.lines.is_empty()
}

test "the nearest setup is still shown when it's no match, and exits with 1" {
  Fs.files["rider"] = rider_json.replace(`"tolerance": 3`, `"tolerance": 0.7`)
  expect main() == 1 and Stdout.out.contains("Track 120") and not Stdout.out.contains("MATCH")
}

test "both versions flip a stem, and need no spacers" {
  expect run_on([], [(rider_at("Marta Oyen", (478.5, 605.6), 3), spare_54())]) == 0
  expect_printed(reports, "flipped_stem")
}

test "with every stem used up, only the seat is shown" {
  var truck = samples.example().truck
  for edit stem in truck.stems { stem.count = 0 }
  expect run_on([], [(marta(), spare_54())], truck) == 1
  expect_printed(reports, "no_stem_in_stock")
}

test "a steerer that's just long enough only takes away the warning" {
  Fs.files["frame"] = samples.frame_json_with_steerer("75")
  expect main() == 0 and Stdout.out == example_report.strip_suffix("{steerer_line}\n")
}

// The Python is left out, since it can need its whole minute for a 2 m stack of the thinnest shims.
test "any job that can be read gets a report" (job: Job) {
  OldCalculator.calculate.answer_next(:timed_out)
  expect report.render(Comparison.of(job)).contains("Verdict")
}

// ---- One bike: an old calculator that fails or breaks a rule

test "a match with nothing to compare it with exits with 3" {
  OldCalculator.calculate.answer_next(:timed_out)
  expect main() == 3 and Stdout.out.contains("MATCH")
  expect Stdout.out.ends_with("The old calculator failed: it took over a minute\n{steerer_line}\n")
}

// Without the top 2.5 mm of spacers, the hands miss by 3.1.
test "an old setup that's off the steerer exits with 3, or with 1 if there's no match" {
  (tolerance, verdict_cell, code) = each(("3.1", "MATCH", 3), ("3", "no match", 1))
  Fs.files["rider"] = rider_json.replace(`"tolerance": 3`, "\"tolerance\": {tolerance}")
  Fs.files["frame"] = samples.frame_json_with_steerer("74.9")
  expect main() == code and Stdout.out.contains("27.5 = 2 x 10.0 + 1 x 5.0 + 1 x 2.5\n")
  expect Stdout.out.ends_with(
    "{verdict_cell}\n\nThe old calculator's setup isn't shown,"
      + " because its stem is too high for the steerer.\n"
  )
}

// The caller of a Python that has died gets a panic, and none of the port's answers.
shared type DeadPython {}

DeadPython is OldCalculator {
  fn calculate(self, _job: Job) -> OldCalculator.calculate { panic("its process ended") }
}

test "however the Python fails, the new setup and its verdict are shown"
    with OldCalculator = DeadPython {} {
  sim.allow_panics(1)
  error = glue.LibraryError { message: "division by zero" }
  if each(false, true) {
    OldCalculator.calculate.answer_next(each(:failed(error), :timed_out, :canceled, :malformed))
  }

  (tolerance, verdict_cell, code) = each(("3", "MATCH", 3), ("0.7", "no match", 1))
  Fs.files["rider"] = rider_json.replace(`"tolerance": 3`, "\"tolerance\": {tolerance}")
  expect main() == code and Stdout.out.contains("Track 120")
  expect Stdout.out.contains("{verdict_cell}\n\nThe old calculator failed: ")
}

// ---- A team: its size

test "a team of one" {
  expect run_on(["--team"], [(marta(), spare_54())]) == 0
  expect_printed(sheets, "one_bike")
}

test "a team has one to eight bikes, and the old calculator isn't run" {
  bikes = each(1..=8)
  Env.arguments = team_of(bikes)
  expect main() == if bikes == 1 { 0 } else { 1 }
  expect Stdout.out.ends_with("\n\nMatches: 1 of {bikes}.\n") and Log.lines.is_empty()
  expect OldCalculator.calculate never called
}

test "any team that can be read gets a sheet" (bikes: team.Bikes, truck: Truck) {
  expect sheet.render(Plan.of(bikes, truck)).count("\nVerdict ") == bikes.size
}

// ---- A team: who gets which parts

test "the first bike leaves its best stem to the second, and two lines of posts add up" {
  var truck = samples.example().truck
  truck.posts = [posts("Setback 350", 1), posts("Inline 350", 1), posts("Setback 350", 1)]
  bikes = [
    (rider_at("Marta Oyen", (490.6, 572.3), 7), spare_54()),
    (rider_at("Ines Baro", (500.9, 591.3), 3, (-230.2, 736.8)), spare_56()),
  ]

  expect run_on(["--team"], bikes, truck) == 0
  expect_printed(sheets, "swapped_stems")
}

test "the first bike takes five spacers, to leave the second its one" {
  var truck = samples.example().truck
  truck.stems = [samples.stems("Track 120", 2)]
  truck.spacers = [spacers(5, 1), spacers(10, 1), spacers(3, 5)]
  bikes = [
    (rider_at("Marta Oyen", (493.1, 577.1), 0.5), spare_54()),
    (rider_at("Ines Baro", (500.9, 591.3), 0.5, (-230.2, 736.8)), spare_56()),
  ]

  expect run_on(["--team"], bikes, truck) == 0
  expect_printed(sheets, "more_spacers")
}

test "bikes that lose their match to the sharing take what's left" {
  var truck = samples.example().truck
  truck.posts = [posts("Inline 350", 1), posts("Setback 350", 1)]
  bikes = [
    (marta(), spare_54()),
    (rider_at("Ines Baro", (503.8, 581.8), 3, (-196.2, 743.7)), spare_56()),
    (rider_at("Lena Voss", (487.6, 562.7), 3), spare_54()),
  ]

  expect run_on(["--team"], bikes, truck) == 1
  expect_printed(sheets, "parts_run_out")
}

test "a first bike whose steerer rules out a match chooses last" {
  var truck = samples.example().truck
  offset = Post { ..samples.post("Inline 350"), name: "Offset 350", setback: 5, count: 2 }
  truck.posts = [offset, posts("Setback 350", 1)]
  bikes = [
    (marta(), Frame { ..spare_54(), name: "Cut 54", steerer_length: 55 }),
    (rider_at("Ines Baro", (500.9, 591.3), 3, (-214.2, 736.8)), spare_56()),
    (rider_at("Lena Voss", (467.8, 606.3), 3), spare_54()),
  ]

  expect run_on(["--team"], bikes, truck) == 1
  expect_printed(sheets, "short_steerer")
}

test "eight bikes share a truck that can match seven" {
  // Each row has the hands, the saddle, the frame's front and its seat tube.
  rows: List<(Place, Place, (Length, Length, TubeAngle, Length, Length?), (TubeAngle, Length))> = [
    ((493.3, 602.9), (-194.2, 697.0), (392, 536, 73, 15, 70), (74, 498)),
    ((510.3, 610.5), (-217.4, 745.8), (395, 548, 72.5, 8, 90), (74.5, 517)),
    ((464.5, 606.2), (-202.8, 686.3), (379, 556, 73, 15, none), (73, 524)),
    ((491.0, 580.4), (-219.1, 743.1), (392, 535, 72.5, 8, 90), (74.5, 516)),
    ((501.3, 585.5), (-204.2, 732.4), (398, 536, 72.5, 8, 70), (74, 510)),
    ((493.7, 590.3), (-228.9, 734.8), (396, 535, 73.5, 8, none), (73.5, 537)),
    ((487.3, 598.0), (-211.5, 743.3), (382, 551, 73, 15, none), (74.5, 521)),
    ((465.8, 586.5), (-231.9, 748.1), (379, 547, 72, 5, 80), (73, 528)),
  ]

  var bikes = List<(Rider, Frame)>()
  for at, row in rows {
    (hands, saddle, (reach, stack, head_angle, headset_cover, steerer_length), tube) = row
    frame = Frame {
      ..spare_54(),
      name: "Spare {at + 1}",
      reach,
      stack,
      head_angle,
      headset_cover,
      steerer_length,
      seat_angle: tube.0,
      seat_tube: tube.1,
      max_insertion: 260,
    }

    bikes.push((rider_at("Rider{at + 1}", hands, 3, saddle), frame))
  }

  var truck = Truck { stems: [], spacers: [], posts: [] }
  for at, count in [2, 1, 1, 1, 2, 1, 1, 1, 1, 1, 2, 1, 1, 2, 1, 1, 1, 1] {
    (length, angle) = (90 + at / 3 * 10, [-6, -10, -17][at % 3])
    truck.stems.push(Stem {
      name: "Stem {length}",
      length: Mm(length),
      angle: Degrees(angle),
      clamp_height: 40,
      can_flip: angle != -17,
      count,
    })
  }

  for (thickness, count) in [(20, 2), (15, 0), (10, 6), (5, 2), (3, 4), (2, 2)] {
    truck.spacers.push(spacers(Mm(thickness), count))
  }

  for (length, setback, count) in [
    (350, 0, 2),
    (350, 25, 2),
    (400, 0, 2),
    (400, 25, 3),
    (350, 15, 2),
  ] {
    truck.posts.push(Post {
      ..samples.post("Inline 350"),
      name: "Post {length}",
      length: Mm(length),
      setback: Mm(setback),
      max_insertion: Mm(length - 70),
      count,
    })
  }

  expect run_on(["--team"], bikes, truck) == 1
  expect_printed(sheets, "eight_bikes")
}

test "eight bikes share thin shims and few middling spacers" {
  var truck = samples.example().truck
  for edit stem in truck.stems { stem.count = 8 }
  for edit post in truck.posts { post.count = 8 }
  truck.spacers = [
    spacers(10, 30),
    spacers(2, 3),
    spacers(0.5, 20),
    spacers(0.3, 20),
    spacers(0.2, 50),
    spacers(5, 0),
  ]
  places: List<Place> = [
    (492, 581),
    (496, 598),
    (499, 590),
    (496, 598),
    (489, 604),
    (482, 581),
    (499, 591),
    (502, 580),
  ]
  bikes = places.map(hands => (rider_at("Marta Oyen", hands, 1), spare_54()))
  expect run_on(["--team"], bikes, truck) == 0
  expect_printed(sheets, "thin_shims")
}

// ---- A team: ties

test "a team's bike takes the first of two stems that put the hands in one place" {
  Job { rider, frame, truck } = samples.tied_stems_job()
  expect run_on(["--team"], [(rider, frame)], truck) == 0
  expect_printed(sheets, "tied_stems")
}

// Either stem, either way up, is 2.5 too low with no spacer and 2.5 too high with one.
test "where everything ties, bikes take parts in the truck's order, unflipped and lowest" {
  frame = Frame { ..spare_54(), name: "Upright 54", head_angle: 90, steerer_length: 60 }
  bikes = ["Marta Oyen", "Ines Roca"].map(name => (rider_at(name, (486, 565.5), 2.5), frame))
  stem = Stem { ..samples.stem("Alloy 100"), name: "Level A", angle: 0, count: 1 }
  post = Post { ..posts("Setback 350", 1), name: "Setback A" }
  truck = Truck {
    stems: [stem, Stem { ..stem, name: "Level B" }],
    spacers: [spacers(5, 2)],
    posts: [post, Post { ..post, name: "Setback B" }],
  }

  expect run_on(["--team"], bikes, truck) == 0
  expect_printed(sheets, "tied_parts")
}

// ---- A team: empty cells

test "there's nothing to take from a truck with only spacers" {
  truck = Truck { stems: [], spacers: [spacers(10, 2)], posts: [] }
  expect run_on(["--team"], [(marta(), spare_54()), (marta(), spare_54())], truck) == 1
  expect_printed(sheets, "empty_truck")
}

test "a post that went to another bike reads none left" {
  truck = Truck { ..samples.example().truck, posts: [posts("Setback 350", 1)] }
  bikes = [(rider_at("Marta Oyen", (489, 592), 0.5), spare_54()), (marta(), spare_54())]
  expect run_on(["--team"], bikes, truck) == 1
  expect_printed(sheets, "no_post_left")
}

test "none fits is only said of a part that wouldn't fit from the whole truck either" {
  tall = Stem { ..samples.stem("Alloy 110"), name: "Tall 110", clamp_height: 50 }
  truck = Truck {
    ..samples.example().truck,
    stems: [samples.stem("Track 120"), tall],
    posts: [posts("Setback 350", 1)],
  }

  bikes = [
    (marta(), spare_54()),
    (marta(), Frame { ..spare_54(), name: "Cut 54", steerer_length: 50 }),
    (marta(), Frame { ..spare_54(), name: "Wide 54", post_diameter: 30.9 }),
    (marta(), Frame { ..spare_54(), name: "Stub 54", steerer_length: 40 }),
    (marta(), Frame { ..spare_54(), name: "Other 54" }),
  ]

  expect run_on(["--team"], bikes, truck) == 1
  expect_printed(sheets, "empty_cells")
}

test "a bike with nothing left reads none left, whether or not it could have been a match" {
  truck = Truck {
    ..samples.example().truck,
    stems: [samples.stem("Track 120")],
    posts: [posts("Setback 350", 1)],
  }

  bikes = [
    (rider_at("Lena Voss", (520, 592), 3), spare_54()),
    (marta(), spare_54()),
    (rider_at("Ines Roca", (489, 592), 3), spare_54()),
  ]

  expect run_on(["--team", "--whole-mm"], bikes, truck) == 1
  expect_printed(sheets, "whole_mm_nothing_left")
}

// ---- Whole millimetres: the nearest

test "--whole-mm rounds both columns, and measures the saddle there" {
  expect run_on(["--whole-mm"], [(ines(), spare_54())]) == 0
  expect_printed(reports, "whole_mm_rounded")
}

test "without --whole-mm, the same saddle is set in tenths" {
  expect run_on([], [(ines(), spare_54())]) == 0
  expect_printed(reports, "saddle_in_tenths")
}

test "162.5 in and 4.5 forward become 163.0 in and 4.0 forward" {
  expect run_on(["--whole-mm"], [(seated_at("Tove Lind", (-185, 702.9)), spare_54())]) == 0
  expect_printed(reports, "whole_mm_halves")
}

test "a slide that rounds to nothing reads centred" {
  ada = seated_at("Ada Brandt", (-220.5, 718.9))
  expect run_on(["--whole-mm"], [(ada, spare_54())]) == 0
  expect_printed(reports, "whole_mm_centred")
}

test "a saddle that's no match is rounded too" {
  expect run_on(["--whole-mm"], [(seated_at("Lena Voss", (-238, 711)), spare_54())]) == 1
  expect_printed(reports, "whole_mm_no_match")
}

test "where no post fits, --whole-mm leaves the cells alone" {
  expect run_on(["--whole-mm"], [(ines(), Frame { ..spare_54(), post_diameter: 30.9 })]) == 1
  expect_printed(reports, "whole_mm_no_post")
}

test "--whole-mm rounds every bike on a team's sheet" {
  frame = Frame { ..spare_56(), stack: 552, seat_angle: 73.5, steerer_length: 80 }
  bikes = [
    (ines(), spare_54()),
    (rider_at("Noor Haddad", (490, 605), 3, (-225.8, 704.5)), frame),
    (seated_at("Ada Brandt", (-213.4, 703)), spare_54()),
  ]

  expect run_on(["--team", "--whole-mm"], bikes) == 1
  expect_printed(sheets, "whole_mm")
}

// ---- Whole millimetres: the limits

test "101.3 in and 12.7 back are at their limits, and become 102.0 in and 12.0 back" {
  rider = Rider { ..seated_at("Marta Oyen", (-243.6, 755.3)), rail_travel: 12.7 }
  var truck = samples.example().truck
  truck.posts[1].min_insertion = 101.3
  expect run_on(["--whole-mm"], [(rider, spare_54())], truck) == 0
  expect_printed(reports, "whole_mm_at_limits")
}

test "a depth stays in tenths if its limits hold no whole millimetre" {
  frame = Frame { ..spare_54(), min_insertion: 150.2, max_insertion: 150.8 }
  expect run_on(["--whole-mm"], [(marta(), frame)]) == 0
  expect_printed(reports, "whole_mm_no_whole_depth")
}

// ---- Whole millimetres: the saddle's tolerance

// The nearest whole millimetres would put this saddle 0.8 out.
fn tight_saddle(hands: Place) -> Rider {
  Rider {
    ..rider_at("Marta Oyen", hands, 3),
    saddle: Target { x: -225.5, y: 708.5, tolerance: 0.5 },
  }
}

test "versions that agree still do in whole millimetres" {
  expect run_on(["--whole-mm"], [(tight_saddle((498, 564)), spare_54())]) == 0
  expect_printed(reports, "whole_mm_agreed")
}

test "both saddles stay within tolerance though the hands miss" {
  expect run_on(["--whole-mm"], [(tight_saddle((520, 592)), spare_54())]) == 1
  expect_printed(reports, "whole_mm_hands_miss")
}

test "so does the saddle of a team's bike" {
  bikes = [
    (tight_saddle((520, 592)), spare_54()),
    (ines(), Frame { ..spare_54(), name: "Cut 54", steerer_length: 75 }),
  ]

  expect run_on(["--whole-mm", "--team"], bikes) == 1
  expect_printed(sheets, "whole_mm_hands_miss")
}

test "any job that can be read keeps its exit code in whole millimetres" (job: Job) {
  OldCalculator.calculate.answer_next(:timed_out)
  var comparison = Comparison.of(job)
  exit = exit_for(comparison)
  comparison.round_to_whole_mm()
  expect exit_for(comparison) == exit and report.render(comparison).contains("Verdict")
}
