// The mechanics' older calculator, legacy/bike_fit.py. old_calculator.py answers the port with it.
import glue
import ./geometry { RawDistance }
import ./job { Job }
import ./setup { Setup }

pub data Answer {
  setup: Setup,
  believed_hands_miss: RawDistance?,  // by its own geometry
}

pub port OldCalculator {
  calculate(job: Job) readonly within 60s -> ok(Answer) | failed(glue.LibraryError)
}
