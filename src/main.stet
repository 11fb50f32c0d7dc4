// same-position RIDER FRAME TRUCK
import cli
import io
import json { Json }
import ./comparison { Comparison }
import ./job { Frame, Job, Rider, Truck }
import ./report
import ./search
import ./verdict

// Copies a rider's position to a spare frame, and compares the setup with the old calculator's.
data Options {
  rider: cli.File,  // JSON: where the hands and the saddle belong
  frame: cli.File,  // JSON: the spare frame's shape and limits
  truck: cli.File,  // JSON: the stems, spacers and seat posts in stock
}

Options is cli.Cli { rider as "RIDER", frame as "FRAME", truck as "TRUCK" }

table Exit     | code: u8 {
  matched      | 0
  no_match     | 1
  trouble      | 2
  not_compared | 3
}

type BadFile { message: LogLine }

fn load<T: Json + Owned>(file: cli.File) -> T {
  bytes = io.read(file.path()) catch e { fail BadFile { message: "{e}" } }
  json.decode_strict<T>(bytes) catch e { fail BadFile { message: "{file}: {e}" } }
}

fn load_job(options: Options) -> Job {
  Job {
    rider: load<Rider>(options.rider),
    frame: load<Frame>(options.frame),
    truck: load<Truck>(options.truck),
  }
}

fn exit_for(comparison: Comparison) -> Exit {
  claim (result.code == 1) == search.has_no_match(comparison.job)
  claim (result.code == 0)
    == (verdict.is_match(comparison.job, comparison.new_setup)
      and comparison.old_outcome is :answered(_))

  if not verdict.is_match(comparison.job, comparison.new_setup) { return :no_match }
  if comparison.old_outcome is :answered(_) { :matched } else { :not_compared }
}

fn main() -> u8 {
  options = cli.read<Options>("same-position") catch e { return cli.report(e) }
  job = load_job(options) catch e {
    return io.report(Exit.trouble.code, "same-position: {e.message}")
  }

  comparison = Comparison.of(job)
  io.write_stdout(report.render(comparison)) catch e {
    return io.report(Exit.trouble.code, "same-position: output was lost: {e}")
  }

  exit_for(comparison).code
}
