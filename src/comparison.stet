// Both versions' setups for one job. Nothing is proved about the Python, so its setup is checked.
import tasks
import ./job { Job }
import ./old_calculator { Answer, OldCalculator }
import ./rounding { has_same_parts }
import ./rules { Fault, allows }
import ./search
import ./setup { Setup }
import ./verdict { is_match, is_saddle_within }

pub type OldOutcome =
  | answered(Answer)
  | withheld(Fault)  // Its setup breaks a rule, so no mechanic should see it.
  | failed(Text)

pub type Comparison {
  pub readonly job: Job,
  pub readonly old_outcome: OldOutcome,
  pub readonly new_setup: Setup,
}
  claim allows(@job, @new_setup)
  claim if is_match(@job, @new_setup) returns false { search.has_no_match(@job) }
  claim if @old_outcome is :answered(answer) { allows(@job, answer.setup) }
  claim overhang_tenths(@job, @new_setup) <= 30
  claim if @old_outcome is :answered(answer) { overhang_tenths(@job, answer.setup) <= 30 }

// How much of the stem's clamp would grip nothing, once the listed spacers are on the fork.
spec fn overhang_tenths(job: Job, setup: Setup) -> Int {
  cockpit = setup.cockpit else return 0
  steerer = job.frame.steerer_length else return 0
  bare = steerer.units - job.frame.headset_cover.units - rules.total_tenths(cockpit.spacers)
  cockpit.stem.clamp_height.units - bare
}

pub fn Comparison.of(job: Job) -> Comparison {
  claim result.job == job
  claim search.is_nearest(job, result.new_setup)

  Comparison { job, old_outcome: ask_old_calculator(job), new_setup: search.nearest_setup(job) }
}

pub fn Comparison.round_to_whole_mm(edit self) {
  claim @job == old @job and has_same_parts(@new_setup, old @new_setup)
  claim if old @old_outcome is :answered(before) {
    @old_outcome is :answered(after) and has_same_parts(after.setup, before.setup)
  } else {
    @old_outcome == old @old_outcome
  }

  // No saddle leaves its tolerance, and versions that chose one seat still have one.
  claim if is_saddle_within(@job, (old @new_setup).seat) { is_saddle_within(@job, @new_setup.seat) }
  claim if old @old_outcome is :answered(before) and @old_outcome is :answered(after) {
    (if is_saddle_within(@job, before.setup.seat) { is_saddle_within(@job, after.setup.seat) })
      and (if before.setup.seat == (old @new_setup).seat { after.setup.seat == @new_setup.seat })
  }

  @new_setup = rounding.in_whole_mm(@job, @new_setup)
  if edit @old_outcome is :answered(answer) {
    answer.setup = rounding.in_whole_mm(@job, answer.setup)
  }
}

fn ask_old_calculator(job: Job) -> OldOutcome {
  claim if result is :answered(answer) { allows(job, answer.setup) }

  // If the Python's process dies, the call panics.
  reply = tasks.isolated(() => OldCalculator.calculate(job)) catch tasks.StopReport(_) {
    return :failed("it crashed")
  }

  match reply {
    :ok(answer) => {
      if rules.fault_in(job, answer.setup) is some(fault) { return :withheld(fault) }
      :answered(answer)
    }
    :failed(error) => :failed(error.message)
    :timed_out => :failed("it took over a minute")
    :canceled => :failed("it was interrupted")
    :malformed => :failed("its answer couldn't be read")
  }
}
