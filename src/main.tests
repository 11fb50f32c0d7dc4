import glue
import sim
import system { FakeDisk, FakeEnv, FakeLog, FakeStdout }
import ./job { Job }
import ./old_calculator { Answer, OldCalculator }
import ./samples { frame_json, rider_json, truck_json }

const example_report: [u8] = embed "../examples/report.txt"

fn example_files() -> FakeDisk {
  var disk = FakeDisk.new()
  disk.files["rider"] = copy rider_json
  disk.files["frame"] = copy frame_json
  disk.files["truck"] = copy truck_json
  disk
}

with Env = FakeEnv.new(),
  Fs, Disk = example_files(),
  Log = FakeLog.new(),
  Stdout, Console = FakeStdout.new()

test "a match exits with 0" {
  Env.arguments = ["rider", "frame", "truck"]
  expect main() == 0 and Stdout.out == example_report and Log.lines.is_empty()
}

test "the nearest setup is still shown when it's no match, and exits with 1" {
  Env.arguments = ["rider", "frame", "truck"]
  Fs.files["rider"] = rider_json.replace(`"tolerance": 3`, `"tolerance": 0.7`)
  expect main() == 1 and Stdout.out.contains("Track 120") and not Stdout.out.contains("MATCH")
}

test "a match with nothing to compare it with exits with 3" {
  Env.arguments = ["rider", "frame", "truck"]
  OldCalculator.calculate.answer_next(:timed_out)
  expect main() == 3 and Stdout.out.contains("MATCH")
  expect Stdout.out.ends_with("The old calculator failed: it took over a minute\n")
}

test "a steerer that's just long enough changes nothing" {
  Env.arguments = ["rider", "frame", "truck"]
  Fs.files["frame"] = samples.frame_json_with_steerer("75")
  expect main() == 0 and Stdout.out == example_report
}

// Without the top 2.5 mm of spacers, the hands miss by 3.1.
test "an old setup that's off the steerer exits with 3, or with 1 if there's no match" {
  (tolerance, verdict_cell, code) = each(("3.1", "MATCH", 3), ("3", "no match", 1))
  Env.arguments = ["rider", "frame", "truck"]
  Fs.files["rider"] = rider_json.replace(`"tolerance": 3`, "\"tolerance\": {tolerance}")
  Fs.files["frame"] = samples.frame_json_with_steerer("74.9")
  expect main() == code and Stdout.out.contains("27.5 = 2 x 10.0 + 1 x 5.0 + 1 x 2.5\n")
  expect Stdout.out.ends_with(
    "{verdict_cell}\n\nThe old calculator's setup isn't shown,"
      + " because its stem is too high for the steerer.\n"
  )
}

test "a steerer's length that can't be right exits with 2" {
  Env.arguments = ["rider", "frame", "truck"]
  Fs.files["frame"] = samples.frame_json_with_steerer("-1")
  expect main() == 2 and Stdout.out == ""
  expect Log.lines.any(line => line.contains("steerer_length"))
}

// The caller of a Python that has died gets a panic, and none of the port's answers.
shared type DeadPython {}

DeadPython is OldCalculator {
  fn calculate(self, _job: Job) -> OldCalculator.calculate { panic("its process ended") }
}

test "however the Python fails, the new setup and its verdict are shown"
    with OldCalculator = DeadPython {} {
  sim.allow_panics(1)
  error = glue.LibraryError { message: "division by zero" }
  if each(false, true) {
    OldCalculator.calculate.answer_next(each(:failed(error), :timed_out, :canceled, :malformed))
  }

  (tolerance, verdict_cell, code) = each(("3", "MATCH", 3), ("0.7", "no match", 1))
  Env.arguments = ["rider", "frame", "truck"]
  Fs.files["rider"] = rider_json.replace(`"tolerance": 3`, "\"tolerance\": {tolerance}")
  expect main() == code and Stdout.out.contains("Track 120")
  expect Stdout.out.contains("{verdict_cell}\n\nThe old calculator failed: ")
}

test "a missing file or operand, or files in the wrong order, exit with 2" {
  Env.arguments = each(["rider", "frame", "van"], ["rider", "frame"], ["frame", "rider", "truck"])
  expect main() == 2 and Stdout.out == ""
}

test "a misspelled field is refused, and its file is named" {
  Env.arguments = ["rider", "frame", "truck"]
  Fs.files["truck"] = truck_json.replace("can_flip", "canflip")
  expect main() == 2 and Stdout.out == ""
  expect Log.lines.any(
    line => line.starts_with(`same-position: truck: "stems[0]": line 3: canflip`)
  )
}

// The Python is left out, since it can need its whole minute for a 2 m stack of the thinnest shims.
test "any job that can be read gets a report" (job: Job) {
  OldCalculator.calculate.answer_next(:timed_out)
  expect report.render(Comparison.of(job)).contains("Verdict")
}

fn team_of(bikes: Int) -> List<Text> {
  ["--team"] + List.filled_by(2 * bikes, at => Text(["rider", "frame"][at % 2])) + ["truck"]
}

test "a team has one to eight bikes, and the old calculator isn't run" {
  bikes = each(1..=8)
  Env.arguments = team_of(bikes)
  expect main() == if bikes == 1 { 0 } else { 1 }
  expect Stdout.out.ends_with("\n\nMatches: 1 of {bikes}.\n") and Log.lines.is_empty()
  expect OldCalculator.calculate never called
}

test "no bikes, nine, a rider without a frame or a bad file exit with 2 and no sheet" {
  (arguments, message) = each(
    (team_of(0), "a rider and a frame for each bike"),
    (["--team"], "a rider and a frame for each bike"),
    (team_of(9), "at most eight"),
    (["--team", "rider", "truck"], "a rider and a frame for each bike"),
    (["--team", "rider", "frame", "rider", "truck"], "a rider and a frame for each bike"),
    (["--team", "rider", "frame", "frame", "rider", "truck"], "frame: "),
    (["--team", "rider", "frame", "van"], "van"),
  )

  Env.arguments = arguments
  expect main() == 2 and Stdout.out == "" and Log.lines.any(line => line.contains(message))
}

test "without --team, a second bike is refused as before" {
  Env.arguments = team_of(2)[1..].map(argument => argument)
  expect main() == 2 and Log.lines.any(line => line.contains("too many arguments for RIDER"))
}

test "any team that can be read gets a sheet" (bikes: team.Bikes, truck: Truck) {
  expect sheet.render(Plan.of(bikes, truck)).count("\nVerdict ") == bikes.size
}
