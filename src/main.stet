// same-position [--whole-mm] RIDER FRAME TRUCK
// same-position [--whole-mm] --team RIDER FRAME [RIDER FRAME ...] TRUCK
import cli
import io
import json { Json }
import ./comparison { Comparison }
import ./job { Frame, Rider, Truck }
import ./report
import ./search
import ./sheet
import ./team { Bike, Plan, max_bikes }
import ./verdict

// Copies a rider's position to a spare frame, and compares the setup with the old calculator's.
data Options {
  team: Bool,      // set up 1 to 8 bikes from one truck: RIDER FRAME [RIDER FRAME ...] TRUCK
  whole_mm: Bool,  // round the post's depth and the saddle's slide to whole millimetres
  // RIDER FRAME TRUCK, as JSON: a position, a spare frame, the parts in stock
  files: List<cli.File>,
}
  where team or files.size >= 3, "too few arguments for RIDER FRAME TRUCK: expected 3",
    team or files.size <= 3, "too many arguments for RIDER FRAME TRUCK: expected 3",
    files.size >= 3 and files.size % 2 == 1,
    "--team needs a rider and a frame for each bike, and then the truck",
    files.size <= 2 * max_bikes + 1, "--team takes at most eight bikes"

Options is cli.Cli { files as "FILE" }

table Exit     | code: u8 {
  matched      | 0
  no_match     | 1
  trouble      | 2
  not_compared | 3
}

type BadFile { message: LogLine }

fn load<T: Json + Owned>(file: cli.File) -> T {
  bytes = io.read(file.path()) catch e { fail BadFile { message: "{e}" } }
  json.decode_strict<T>(bytes) catch e { fail BadFile { message: "{file}: {e}" } }
}

fn load_all(files: [cli.File]) -> (List<Bike>, Truck) {
  bikes = List.filled_by(files.size / 2, at => {
    Bike { rider: load<Rider>(files[2 * at]), frame: load<Frame>(files[2 * at + 1]) }
  })

  (bikes, load<Truck>(files[files.size - 1]))
}

fn exit_for(comparison: Comparison) -> Exit {
  claim (result.code == 1) == search.has_no_match(comparison.job)
  claim (result.code == 0)
    == (verdict.is_match(comparison.job, comparison.new_setup)
      and comparison.old_outcome is :answered(_))

  if not verdict.is_match(comparison.job, comparison.new_setup) { return :no_match }
  if comparison.old_outcome is :answered(_) { :matched } else { :not_compared }
}

fn exit_for_team(plan: Plan) -> Exit {
  claim result.code
    == if plan.outcomes.all(one => verdict.is_match(one.job, one.setup)) { 0 } else { 1 }

  if plan.matches() == plan.outcomes.size { :matched } else { :no_match }
}

fn main() -> u8 {
  options = cli.read<Options>("same-position") catch e { return cli.report(e) }
  (bikes, truck) = load_all(options.files) catch e {
    return io.report(Exit.trouble.code, "same-position: {e.message}")
  }

  (output, exit) = if options.team {
    var plan = Plan.of(bikes, truck)
    if options.whole_mm { plan.round_to_whole_mm() }
    (sheet.render(plan), exit_for_team(plan))
  } else {
    var comparison = Comparison.of(bikes[0].job(truck))
    if options.whole_mm { comparison.round_to_whole_mm() }
    (report.render(comparison), exit_for(comparison))
  }

  io.write_stdout(output) catch e {
    return io.report(Exit.trouble.code, "same-position: output was lost: {e}")
  }

  exit.code
}
